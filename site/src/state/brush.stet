// Which presses on a lane may paint it. That depends on what has happened in the rest of the page.
import browser
import page
import ../rules/gestures { Press }

// The one pointer that may paint, if any.
var holder: Int? = none

// The latest press, if it was off the lanes, or went on with a double click that began off them.
var stray: Press? = none

// Whether the browser took over the latest touch, as it does to scroll.
var was_taken_over = false

// This listens ahead of the page's handlers, since some keep a press to themselves, and a popover
// has closed by the time that a lane hears of it.
task watch_presses {
  window.on_pointerdown(event => note_press(event), capture: true)
  window.on_pointercancel(_ => @was_taken_over = true, capture: true)
  window.on_touchstart(event => note_touch(event), capture: true, passive: true)
  await sleep(forever)
}

fn note_press(event: browser.PointerEvent) {
  is_on_lane = event.target_element?.closest(".levels") is not none
  is_second_finger = not event.is_primary
  if is_second_finger or page.exists("[aria-haspopup][aria-expanded=true]") {
    @holder = none
  } else if is_on_lane {
    @holder = event.pointer_id
  }

  if not is_on_lane {
    @stray = Press {
      x: event.client_x,
      y: event.client_y,
      time: window.performance.now(),  // In a test, this event's own stamp is on another clock.
      is_mouse: event.pointer_type == "mouse",
    }
  }
}

// The page glides on after a swipe. A touch that stops it is part of the scroll, which the browser
// shows by not letting it be canceled.
fn note_touch(event: Event) {
  if @was_taken_over and not event.cancelable { @holder = none }
  @was_taken_over = false
}

// Takes each press on a lane, and says whether it may paint. The browser's count of clicks follows
// the member's own speed for a double click, but it only comes with a mouse's press.
pub fn pick_up(press: Press, click_count: Int = 1) -> Bool {
  is_stray = @stray is some(last) and (click_count > 1 or press.repeats(last))
  @stray = if is_stray { press } else { none }
  not is_stray and @holder is not none
}

pub fn is_held_by(pointer: Int) -> Bool { @holder == pointer }
