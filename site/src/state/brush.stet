// Which presses on a lane may paint it. That depends on what has happened in the rest of the page.
import browser
import ../rules/gestures { Press }

// The latest press, if it was off the lanes, or went on with a double click that began off them.
var stray: Press? = none

// The one pointer that may paint. After a second finger there's none, until a fresh press.
var holder: Int? = none

// Whether the browser took over the latest touch, as it does to scroll.
var was_taken_over = false

// This listens ahead of the page's handlers, since some of them keep a press to themselves.
task watch_presses {
  window.on_pointerdown(event => note_press(event), capture: true)
  window.on_pointercancel(_ => @was_taken_over = true, capture: true)
  window.on_touchstart(event => note_touch(event), capture: true, passive: true)
  await sleep(forever)
}

// The page glides on after a swipe. A touch that stops it is part of the scroll, which the browser
// shows by not letting it be canceled.
fn note_touch(event: Event) {
  if @was_taken_over and not event.cancelable { @holder = none }
  @was_taken_over = false
}

fn note_press(event: browser.PointerEvent) {
  if not event.is_primary { @holder = none }
  if event.target_element?.closest(".levels") is not none {
    if event.is_primary { @holder = event.pointer_id }
  } else {
    @stray = Press {
      x: event.client_x,
      y: event.client_y,
      time: window.performance.now(),  // In a test, this event's own stamp is on another clock.
      is_mouse: event.pointer_type == "mouse",
    }
  }
}

// Takes each press on a lane, and says whether it may paint. The browser's count of clicks follows
// the member's own speed for a double click, but it only comes with a mouse's press.
pub fn pick_up(press: Press, click_count: Int = 1) -> Bool {
  is_stray = @stray is some(last) and (click_count > 1 or press.repeats(last))
  @stray = if is_stray { press } else { none }
  not is_stray and @holder is not none
}

pub fn is_held_by(pointer: Int) -> Bool { @holder == pointer }
