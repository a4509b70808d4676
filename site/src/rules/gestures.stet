// How the things that a pointer does are told apart. Distances are in pixels.

const double_press_milliseconds = 500.0
const double_click_reach = 4.0
const double_tap_reach = 30.0
const set_off_distance = 8.0

// These have the names that the browser gives them.
pub type Device = mouse | pen | touch

// Where a pointer went down in the window, and when, in milliseconds.
pub data Press { pointer: Int, device: Device, x: F64, y: F64, time: F64 }

// Whether this is the next press of a double click or a double tap.
pub fn Press.repeats(self, earlier: Press) -> Bool {
  reach = if @device == :mouse { double_click_reach } else { double_tap_reach }
  @time - earlier.time <= double_press_milliseconds
    and max((@x - earlier.x).abs(), (@y - earlier.y).abs()) <= reach
}

pub type Heading = sideways | up_or_down

// Which way a finger that's now at this point has set off, or none if it hasn't gone far enough.
pub fn Press.heading(self, x: F64, y: F64) -> Heading? {
  (across, along) = ((x - @x).abs(), (y - @y).abs())
  if max(across, along) < set_off_distance { return none }
  if across > along { :sideways } else { :up_or_down }
}
