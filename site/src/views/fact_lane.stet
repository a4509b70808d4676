// One fact's level on each tick of the situation that's on show, and its painting, which can be
// changed.
import ../rules/conditions { Level }
import ../rules/gestures { Press }
import ../rules/lanes
import ../rules/project { Fact, timeline_ticks }
import ../rules/tracks { Choice, Dab }
import ../rules/words
import ../state/brush
import ../state/playback
import ../state/script
import ../state/workshop
import ./script_menus { FactMenu }

pub view FactLane(fact: Fact) {
  live track = playback.situation.track(fact.id)
  live current = playback.tick.world.level(fact.id)
  live has_left_painting = @current != @track[playback.now]

  var last_choice: Choice? = none

  // A finger can go to another tick and come back, while the field keeps the focus.
  task forget_choice {
    restart on playback.now, playback.situation_index

    @last_choice = none
  }

  fn choose(level: Level) {
    choice = tracks.choose(@track, Dab { tick: playback.now, level }, @last_choice)
    script.set_track(fact.id, choice.track())
    @last_choice = choice
  }

  <div class="fact-name">
    <FactMenu fact={fact}/>
    if @has_left_painting {
      <b id="current-{fact.id}" data-tip="Its level on this tick. The field has what's painted.">
        {words.level(fact, @current)}
      </b>
    }
    <select
      class.departed={@has_left_painting}
      aria-label="{fact.title()} from this tick"
      data-tip="Paint it from this tick until its next change"
      value={@track[playback.now]}
      on.focus={playback.go_to(playback.now)}
      on.change={choose(value)}
      on.blur={@last_choice = none}
    >
      for level in 0..=fact.highest() {
        <option value={level}>{words.level(fact, level)}</option>
      }
    </select>
  </div>
  <Levels fact={fact}/>
}

// How far a press on a lane has got. A mouse waits for its mousedown, which counts the clicks. A
// finger waits until it lifts or sets off, since it may be about to scroll or pinch.
type Stroke = idle | awaiting_count(Press, Dab) | landed(Press, Dab) | painting(Dab)

view Levels(fact: Fact) {
  var stroke = Stroke.idle
  live last_dab = if @stroke is :painting(dab) { some(dab) } else { none }
  live track = playback.situation.track(fact.id)
  live given = lanes.given(playback.trial.run, fact.id)

  // On a flag, a stroke flips the tick where it starts, and carries that level along.
  fn dab_under(event: PointerEvent) -> Dab {
    tick =
      (event.x / event.width * F64(timeline_ticks)).floor().to_int_clamped(0, playback.last_tick)
    height = ((1.0 - event.y / event.height) * F64(fact.highest())).round()
    level = match fact.scale {
      :flag => @last_dab?.level else (1 - @track[tick])
      :gauge => height.to_int_clamped(0, fact.highest())
    }

    Dab { tick, level }
  }

  fn paint(dab: Dab) {
    script.set_track(fact.id, tracks.stroked(@track, @last_dab else dab, dab), gesture: "stroke")
    @stroke = :painting(dab)
  }

  fn press(event: PointerEvent) {
    if event.button != 0 { return }
    lift()
    is_mouse = not (event.touch or event.pen)
    start = Press { x: event.client_x, y: event.client_y, time: event.time_stamp, is_mouse }
    dab = dab_under(event)
    if is_mouse {
      @stroke = :awaiting_count(start, dab)
    } else if brush.pick_up(start) {
      if event.touch { @stroke = :landed(start, dab) } else { paint(dab) }
    }
  }

  fn count_clicks(event: PointerEvent) {
    :awaiting_count(start, dab) = @stroke else return
    if brush.pick_up(start, click_count: event.click_count) { paint(dab) } else { lift() }
  }

  fn follow(event: PointerEvent) {
    if not brush.is_held_by(event.id) { return }
    if @stroke is :landed(start, dab) {
      heading = start.heading(event.client_x, event.client_y) else return
      if heading == :sideways { paint(dab) } else { lift() }
    }

    if @stroke is :painting(_) { paint(dab_under(event)) }
  }

  fn release(event: PointerEvent) {
    if @stroke is :landed(_, dab) and brush.is_held_by(event.id) { paint(dab) }
    lift()
  }

  fn lift() {
    if @stroke is :painting(_) { workshop.end_gesture() }
    @stroke = :idle
  }

  <div
    class="lane levels {fact.scale.name}"
    id="levels-{fact.id}"
    on.pointerdown={press(event)}
    on.mousedown={count_clicks(event)}
    on.pointermove={follow(event)}
    on.pointerup={release(event)}
    on.pointercancel={lift()}
    // The browser has its own idea of which way a finger set off, and would scroll under a stroke.
    on.touchmove={if @stroke is :painting(_) { event.prevent_default() }}
  >
    for tick, level in @given key tick {
      <div class="bar" data-level={level} style.height="{percent(fact, level)}%"></div>
    }
    for tick, level in @track key tick {
      if level != @given[tick] {
        <div
          class="painted"
          data-tick={tick + 1}
          data-level={level}
          style.grid-column="{tick + 1} / span 1"
          style.height="{percent(fact, level)}%"
        ></div>
      }
    }
    for level in thresholds(fact) {
      <div class="threshold" data-level={level} style.height="{percent(fact, level)}%"></div>
    }
    for shift in lanes.shifts(workshop.tree, playback.trial.run, fact) key shift.tick {
      label = words.shift(workshop.analysis, fact, shift)

      <div
        class="shift"
        role="img"
        aria-label={label}
        title={label}
        style.grid-column="{shift.tick + 1} / span 1"
      ></div>
    }
    if @last_dab is some(dab) {
      <output>
        "Tick {dab.tick + 1}: {words.level_and_painting(fact, @given[dab.tick], dab.level)}"
      </output>
    }
  </div>
}

fn percent(fact: Fact, level: Level) -> Int { level * 100 / fact.highest() }

// The levels at which the tree tests a gauge.
fn thresholds(fact: Fact) -> List<Level> {
  var found = List<Level>()
  for node in workshop.tree.nodes {
    condition = node.kind.condition() else continue
    is_new = condition.fact == fact.id and not found.has(condition.threshold)
    if is_new and fact.scale == :gauge { found.push(condition.threshold) }
  }

  found
}
