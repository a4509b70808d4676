// Ways for page tests to move along the timeline, and to point at it.
import test_tabs { BrowserTab }
import ./reading { lane_of }

pub fn go_to_tick(tab: BrowserTab, tick: Int) { tab.type("Current tick", "{tick}") }

// How far across a lane or the ruler the middle of a tick is.
pub fn across(tab: BrowserTab, lane: Str, tick: Int) -> F64 {
  tab.bounding_box(lane).width * (F64(tick) - 0.5) / 40.0
}

// The lane of a fact, and how far across and down it a tick and a share of its height are.
pub fn spot(tab: BrowserTab, fact: Str, tick: Int, share: F64) -> (Text, F64, F64) {
  lane = lane_of(fact)
  (lane, across(tab, lane, tick), tab.bounding_box(lane).height * (1.0 - share))
}

// Moves the mouse to that spot.
pub fn point(tab: BrowserTab, fact: Str, tick: Int, share: F64) {
  (lane, x, y) = spot(tab, fact, tick, share)
  tab.point_at(lane, x, y)
}

pub fn click_lane(tab: BrowserTab, fact: Str, tick: Int, share: F64) {
  point(tab, fact, tick, share)
  tab.pointer_down()
  tab.pointer_up()
}
