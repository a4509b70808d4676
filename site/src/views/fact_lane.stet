// One fact's level on each tick of the situation that's on show, and its painting, which can be
// changed.
import ../rules/conditions { Level }
import ../rules/lanes
import ../rules/project { Fact }
import ../rules/tracks { Choice, Dab }
import ../rules/words
import ../state/brush
import ../state/playback
import ../state/script
import ../state/workshop
import ./script_menus { FactMenu }

pub view FactLane(fact: Fact) {
  live track = playback.situation.track(fact.id)
  live current = playback.tick.world.level(fact.id)
  live has_left_painting = @current != @track[playback.now]

  var last_choice: Choice? = none

  // A finger can go to another tick and come back, while the field keeps the focus.
  task forget_choice {
    restart on playback.now, playback.situation_index

    @last_choice = none
  }

  fn choose(level: Level) {
    choice = tracks.choose(@track, Dab { tick: playback.now, level }, @last_choice)
    script.set_track(fact.id, choice.track())
    @last_choice = choice
  }

  <div class="fact-name">
    <FactMenu fact={fact}/>
    if @has_left_painting {
      <b id="current-{fact.id}" data-tip="Its level on this tick. The field has what's painted.">
        {words.level(fact, @current)}
      </b>
    }
    <select
      class.departed={@has_left_painting}
      aria-label="{fact.title()} from this tick"
      data-tip="Paint it from this tick until its next change"
      value={@track[playback.now]}
      on.focus={playback.go_to(playback.now)}
      on.change={choose(value)}
      on.blur={@last_choice = none}
    >
      for level in 0..=fact.highest() {
        <option value={level}>{words.level(fact, level)}</option>
      }
    </select>
  </div>
  <Levels fact={fact}/>
}

view Levels(fact: Fact) {
  live track = playback.situation.track(fact.id)
  live given = lanes.given(playback.trial.run, fact.id)

  // A lane that's taken away in the middle of a stroke, as by a new layout, never hears it lift.
  task start_clean { brush.lift(fact) }

  <div
    class="lane levels {fact.scale.name}"
    id="levels-{fact.id}"
    on.pointerdown={brush.land(fact, event)}
    on.mousedown={brush.count_clicks(fact, event)}
    on.pointermove={brush.follow(fact, event)}
    on.touchmove={brush.hold_page_still(fact, event)}
    on.pointerup={brush.release(fact, event)}
    on.pointercancel={brush.lift(fact)}
  >
    for tick, level in @given key tick {
      <div class="bar" data-level={level} style.height="{percent(fact, level)}%"></div>
    }
    for tick, level in @track key tick {
      if level != @given[tick] {
        <div
          class="painted"
          data-tick={tick + 1}
          data-level={level}
          style.grid-column="{tick + 1} / span 1"
          style.height="{percent(fact, level)}%"
        ></div>
      }
    }
    for level in thresholds(fact) {
      <div class="threshold" data-level={level} style.height="{percent(fact, level)}%"></div>
    }
    for shift in lanes.shifts(workshop.tree, playback.trial.run, fact) key shift.tick {
      label = words.shift(workshop.analysis, fact, shift)

      <div
        class="shift"
        role="img"
        aria-label={label}
        title={label}
        style.grid-column="{shift.tick + 1} / span 1"
      ></div>
    }
    if brush.last_dab(fact) is some(dab) {
      <output>
        "Tick {dab.tick + 1}: {words.level_and_painting(fact, @given[dab.tick], dab.level)}"
      </output>
    }
  </div>
}

fn percent(fact: Fact, level: Level) -> Int { level * 100 / fact.highest() }

// The levels at which the tree tests a gauge.
fn thresholds(fact: Fact) -> List<Level> {
  var found = List<Level>()
  for node in workshop.tree.nodes {
    condition = node.kind.condition() else continue
    is_new = condition.fact == fact.id and not found.has(condition.threshold)
    if is_new and fact.scale == :gauge { found.push(condition.threshold) }
  }

  found
}
