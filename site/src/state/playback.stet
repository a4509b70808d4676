// Which situation and which tick are on show, and the clock that moves through them.
import ../rules/project { timeline_ticks }
import ./workshop

pub const last_tick = timeline_ticks - 1

pub table Speed | label: Str | pause: Duration {
  slow          | "Slow"     | 1200ms
  normal        | "Normal"   | 600ms
  fast          | "Fast"     | 250ms
}

var chosen_situation: Size = 0
pub var now: Size = 0
pub var is_playing = false
pub var speed = Speed.normal

// An undo, or another tab, may have removed the situation that was chosen.
pub live situation_index = min(@chosen_situation, workshop.project.situations.size - 1)
pub live situation = workshop.project.situations[@situation_index]
pub live trial = workshop.analysis.trials[@situation_index]
pub live tick = @trial.run.ticks[@now]

task advance {
  run while @is_playing
  restart on @speed

  while @now < last_tick {
    await sleep(@speed.pause)
    @now += 1
  }

  @is_playing = false
}

pub fn play_or_pause() {
  if not @is_playing and @now == last_tick { @now = 0 }
  @is_playing = not @is_playing
}

// Pauses at this tick, or at the nearest end of the timeline.
pub fn go_to(target: Int) {
  @is_playing = false
  @now = target.clamp(0, last_tick)
}

pub fn set_speed(chosen: Speed) { @speed = chosen }

pub fn show_situation(index: Size) {
  if index != @situation_index { go_to(0) }
  @chosen_situation = index
}
