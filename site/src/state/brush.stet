// Which presses on a lane may paint it. That depends on what has happened in the rest of the page.
import browser
import ../rules/gestures { Press }

// The latest press, if it was off the lanes, or went on with a double click that began off them.
var stray: Press? = none

// This listens ahead of the page's handlers, since some of them keep a press to themselves.
task watch_presses {
  window.on_pointerdown(event => note_press(event), capture: true)
  await sleep(forever)
}

fn note_press(event: browser.PointerEvent) {
  if event.target_element?.closest(".levels") is none {
    @stray = Press {
      x: event.client_x,
      y: event.client_y,
      time: window.performance.now(),  // In a test, this event's own stamp is on another clock.
      is_mouse: event.pointer_type == "mouse",
    }
  }
}

// Takes each press on a lane, and says whether it may paint. The browser's count of clicks follows
// the member's own speed for a double click, but it only comes with a mouse's press.
pub fn pick_up(press: Press, click_count: Int) -> Bool {
  is_stray = @stray is some(last) and (click_count > 1 or press.repeats(last))
  @stray = if is_stray { press } else { none }
  not is_stray
}
