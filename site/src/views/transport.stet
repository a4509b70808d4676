// The buttons that play a situation and step through it.
import icons { Icon }
import ../rules/project { timeline_ticks }
import ../state/playback { Speed }
import ./icon_button { IconButton }

pub view Transport() {
  <div class="transport">
    <button class="primary play" on.click={playback.play_or_pause()}>
      if playback.is_playing {
        <Icon name={icons.pause}/> "Pause"
      } else {
        <Icon name={icons.play}/> "Play"
      }
    </button>
    <IconButton
      icon={icons.step_back}
      label="Previous tick"
      disabled={playback.now == 0}
      on.click={playback.go_to(playback.now - 1)}
    />
    <IconButton
      icon={icons.step_forward}
      label="Next tick"
      disabled={playback.now == playback.last_tick}
      on.click={playback.go_to(playback.now + 1)}
    />
    <span class="clock">"Tick " <b>"{playback.now + 1}"</b> " of {timeline_ticks}"</span>
    <select aria-label="Speed" value={playback.speed} on.change={playback.set_speed(value)}>
      for speed in Speed.all { <option value={speed.name}>{speed.label}</option> }
    </select>
  </div>
}
