// Decides whether a press on a lane paints, and paints it. The functions come in the order in which
// one press meets them: the window hears it, and then it lands on its lane, moves and lifts.
import browser
import page
import ../rules/conditions { FactId }
import ../rules/gestures { Device, Press }
import ../rules/project { Fact, timeline_ticks }
import ../rules/tracks { Dab }
import ./playback
import ./script
import ./workshop

// The latest press on a lane. No other can paint, and a press that loses that right never gets it
// back.
data Grip { press: Press, may_paint: Bool }

// How far a press has got on its lane. A mouse waits for its mousedown, which counts the clicks. A
// finger waits until it lifts or sets off, since it may be about to scroll or pinch.
type Stage = awaiting_count | landed | painting
data Stroke { stage: Stage, dab: Dab }

var grip: Grip? = none

// Each lane has its own, since a stroke that a second finger has ended stays until it lifts.
var strokes = Map<FactId, Stroke>()

// The press before, if it was off the lanes, or went on with a double click that began off them.
var stray: Press? = none

// Whether the browser took over the touch before, as it does to scroll.
var was_taken_over = false

// This listens ahead of the page's handlers, since some keep a press to themselves, and a popover
// has closed by the time that a lane hears of it.
task watch_presses {
  window.on_pointerdown(event => note_press(event), capture: true)
  window.on_touchstart(event => note_touch(event), capture: true, passive: true)
  window.on_pointercancel(_ => @was_taken_over = true, capture: true)
  await sleep(forever)
}

fn note_press(event: browser.PointerEvent) {
  press = Press {
    pointer: event.pointer_id,
    device: Device.from_name(event.pointer_type) else :mouse,
    x: event.client_x,
    y: event.client_y,
    time: window.performance.now(),  // In a test, this event's own stamp ignores the test's waits.
  }

  is_on_lane = event.target_element?.closest(".levels") is not none
  if is_on_lane { @grip = Grip { press, may_paint: true } } else { @stray = press }

  is_second_finger = not event.is_primary
  if is_second_finger or page.exists("[aria-haspopup][aria-expanded=true]") { forbid_painting() }
}

// The page glides on after a swipe. A touch that stops it is part of the scroll, which the browser
// shows by not letting it be canceled.
fn note_touch(event: Event) {
  if @was_taken_over and not event.cancelable { forbid_painting() }
  @was_taken_over = false
}

pub fn land(fact: Fact, event: PointerEvent) {
  if event.button != 0 { return }
  lift(fact)
  edit landing = @grip else return

  // A page that's still busy with the first half of a double tap hears the second half late.
  landing.press.time = event.time_stamp
  device = landing.press.device
  dab = dab_under(fact, event)
  if device == :mouse {
    @strokes[fact.id] = Stroke { stage: :awaiting_count, dab }
  } else {
    begin(fact, dab)
  }
}

// The browser's count follows the member's own speed for a double click, but only a mouse has one.
pub fn count_clicks(fact: Fact, event: PointerEvent) {
  stroke = copy @strokes.get(fact.id) else return
  if stroke.stage == :awaiting_count { begin(fact, stroke.dab, click_count: event.click_count) }
}

// A press that goes on with a stray one is stray too. Any other ends that double click.
fn begin(fact: Fact, dab: Dab, click_count: Int = 1) {
  Grip { press, may_paint } = copy @grip else return
  is_stray = @stray is some(last) and (click_count > 1 or press.repeats(last))
  @stray = if is_stray { press } else { none }
  if is_stray or not may_paint {
    lift(fact)
  } else if press.device == :touch {
    @strokes[fact.id] = Stroke { stage: :landed, dab }
  } else {
    paint(fact, dab)
  }
}

pub fn follow(fact: Fact, event: PointerEvent) {
  (press, stroke) = stroke_in_hand(fact, event) else return
  if stroke.stage == :landed {
    heading = press.heading(event.client_x, event.client_y) else return
    if heading == :sideways { paint(fact, stroke.dab) } else { lift(fact) }
  }

  if last_dab(fact) is not none { paint(fact, dab_under(fact, event)) }
}

// The browser has its own idea of which way a finger set off, and would scroll under a stroke.
pub fn hold_page_still(fact: Fact, event: BasicEvent) {
  if last_dab(fact) is not none { event.prevent_default() }
}

// A finger that lifts before it has set off has tapped.
pub fn release(fact: Fact, event: PointerEvent) {
  if stroke_in_hand(fact, event) is some((_, stroke)) and stroke.stage == :landed {
    paint(fact, stroke.dab)
  }

  lift(fact)
}

// Ends a lane's stroke, which keeps what it has painted.
pub fn lift(fact: Fact) {
  if last_dab(fact) is not none { workshop.end_gesture() }
  _ = @strokes.swap_remove(fact.id)
}

// Where the brush last painted a lane, until it lifts.
pub fn last_dab(fact: Fact) -> Dab? {
  stroke = try @strokes.get(fact.id)
  if stroke.stage == :painting { stroke.dab } else { none }
}

// A lane's stroke and its press, if the event's pointer is the one that may paint.
fn stroke_in_hand(fact: Fact, event: PointerEvent) -> (Press, Stroke)? {
  Grip { press, may_paint } = try @grip
  if not may_paint or press.pointer != event.id { return none }
  (press, try @strokes.get(fact.id))
}

fn forbid_painting() {
  if edit @grip is some(grip) { grip.may_paint = false }
}

// On a flag, a stroke flips the tick where it starts, and carries that level along.
fn dab_under(fact: Fact, event: PointerEvent) -> Dab {
  tick = (event.x / event.width * F64(timeline_ticks)).floor().to_int_clamped(0, playback.last_tick)
  height = ((1.0 - event.y / event.height) * F64(fact.highest())).round()
  level = match fact.scale {
    :flag => last_dab(fact)?.level else (1 - playback.situation.track(fact.id)[tick])
    :gauge => height.to_int_clamped(0, fact.highest())
  }

  Dab { tick, level }
}

fn paint(fact: Fact, dab: Dab) {
  track = tracks.stroked(playback.situation.track(fact.id), last_dab(fact) else dab, dab)
  script.set_track(fact.id, track, gesture: "stroke")
  @strokes[fact.id] = Stroke { stage: :painting, dab }
}
