import random
import test_tabs { BoundingBox, BrowserTab, css, wait }
import ../rules/examples { Example }
import ../testing/acting { click_lane, point, spot }
import ../testing/opening { open_mended, save }
import ../testing/reading { box, lane_of, painting, saved, titles }

with test_tabs

const mended = Example.mended.project()

test "a double click on Delete situation only deletes it" {
  tab = open_mended(1500, 950)
  tab.click("Edit situation")
  tab.double_click("Delete situation")
  expect saved(tab).situations == mended.situations[1..]
  tab.click("Undo")
  expect saved(tab) == mended
}

test "a double click on Duplicate makes one true copy" {
  tab = open_mended(1280, 800)
  tab.click("Edit situation")
  tab.double_click("Duplicate")
  expect saved(tab).situations.map(it => it.tracks)
    == [0, 1, 2, 0].map(at => mended.situations[at].tracks)
}

test "a double click on Delete box paints nothing in a narrow window, and quick clicks on a lane do" {
  (width, height) = each((600, 900), (390, 800))
  tab = open_mended(width, height)
  tab.click(box("Danger ≥ 6?"))
  button = tab.bounding_box("Delete box")
  tab.scroll_by(css(".village"), 0.0, button.y + button.height - F64(height))
  wait(1s)
  tab.double_click("Delete box")
  expect not titles(tab).has("Danger ≥ 6?") and titles(tab).size == 20
  expect saved(tab).situations == mended.situations

  wait(1s)
  for tick in [3, 5] { click_lane(tab, "Night", tick, 0.5) }
  expect painting(tab, "Night") == "0010100000000000000000000000000000000000"
}

// Presses a point of the window, whatever is there by now, and slides to the right before letting
// go.
fn press_at(tab: BrowserTab, x: F64, y: F64, has_touch: Bool, distance: F64 = 0.0) {
  top = if tab.count(css("dialog[open]")) > 0 { css("dialog[open]") } else { css("html") }
  frame = tab.bounding_box(top)
  (right, down) = (x - frame.x, y - frame.y)
  if has_touch {
    tab.finger_down(top, right, down)
    if distance > 0.0 { tab.finger_move(top, right + distance, down) }
    tab.finger_up()
  } else {
    tab.point_at(top, right, down)
    tab.pointer_down()
    if distance > 0.0 { tab.point_at(top, right + distance, down) }
    tab.pointer_up()
  }
}

// Each has the clicks that lead to a button that goes when it's pressed, and then that button.
fn ways_to_buttons() -> List<List<Text>> {
  [
    ["Edit situation", "Delete situation"],
    ["Edit situation", "Duplicate"],
    ["Add fact", "A yes or a no"],
    ["Add fact", "A yes or a no", "Edit Fact 5", "Delete fact"],
    [box("Patrol"), "Deselect"],
    ["Help", "Close"],
  ]
}

test "quick presses that begin on a button paint nothing, in any window, by mouse or finger" {
  set_time_limit(5m)
  (width, height, has_touch) =
    each((1500, 950, false), (820, 1100, true), (600, 900, false), (390, 800, true))
  tab = open_mended(width, height, has_touch: has_touch)
  var dice = random.new(width)
  for way in ways_to_buttons() {
    for target in way[..way.size - 1] {
      tab.click(target)
      wait(1s)
    }

    tab.hover(way[way.size - 1])
    button = tab.bounding_box(way[way.size - 1])
    x = button.x + button.width * (0.2 + 0.6 * dice.float())
    y = button.y + button.height * (0.2 + 0.6 * dice.float())
    for _ in 0..dice.between(2, 4) {
      // A finger doesn't come down twice on the same spot.
      press_at(tab, x + if has_touch { 6.0 * dice.float() } else { 0.0 }, y, has_touch)
      wait(200ms)
    }

    expect saved(tab).situations.all(it => mended.situations.any(was => was.tracks == it.tracks))
    save(tab, mended)
    tab.reload()
  }
}

test "a double click that begins on a lane paints twice, and a click just after a button's paints" {
  tab = open_mended(1500, 950)
  tab.click("Next tick")
  point(tab, "Night", 3, 0.5)
  tab.double_click(lane_of("Night"))
  expect painting(tab, "Night") == "0".repeat(40)
  tab.click("Undo")
  expect painting(tab, "Night") == "0010000000000000000000000000000000000000"
}

fn open_phone() -> BrowserTab {
  tab = open_mended(390, 800, has_touch: true)
  tab.scroll_by(css(".village"), 0.0, 530.0)
  wait(1s)
  tab
}

fn touch(tab: BrowserTab, fact: Str, tick: Int, share: F64 = 0.5, finger: Int = 1) {
  (lane, x, y) = spot(tab, fact, tick, share)
  tab.finger_down(lane, x, y, finger: finger)
}

fn slide(tab: BrowserTab, fact: Str, tick: Int, share: F64 = 0.5, finger: Int = 1) {
  (lane, x, y) = spot(tab, fact, tick, share)
  tab.finger_move(lane, x, y, finger: finger)
}

test "a swipe up or down from a lane scrolls the page, and paints nothing" {
  (tab, distance) = (open_phone(), each(-150.0, 150.0))
  (lane, x, y) = spot(tab, "Hunger", 21, 0.5)
  top = tab.bounding_box(lane).y
  tab.finger_down(lane, x, y)
  tab.finger_move(lane, x, y + distance)
  tab.finger_up()
  expect saved(tab) == mended and tab.is_disabled("Undo")
  expect (tab.bounding_box(lane).y - top) / distance > 0.5
}

test "a pinch on a lane paints nothing" {
  tab = open_phone()
  for (finger, tick) in [(1, 18), (2, 23)] { touch(tab, "Danger", tick, finger: finger) }
  for (finger, tick) in [(1, 10), (2, 31)] { slide(tab, "Danger", tick, finger: finger) }
  for finger in [1, 2] { tab.finger_up(finger: finger) }
  expect saved(tab) == mended and tab.is_disabled("Undo")
}

test "a finger paints when it taps, and in any direction once it has set off sideways" {
  tab = open_phone()
  touch(tab, "Night", 10)
  tab.finger_up()
  expect painting(tab, "Night") == "0000000001000000000000000000000000000000"
  tapped = saved(tab)

  touch(tab, "Hunger", 11)
  slide(tab, "Hunger", 20)
  slide(tab, "Hunger", 20, share: 1.0)
  tab.finger_up()
  expect painting(tab, "Hunger") == "0000000000555555555X22222222222333333333"
  tab.click("Undo")
  expect saved(tab) == tapped
}

// What a finger does after it has landed on a lane.
type Touch = taps | strokes | scrolls | is_interrupted | is_joined | joins

test "a finger paints just what a mouse would if it taps or sets off sideways, and otherwise nothing" {
  set_time_limit(5m)
  var dice = random.new(each(0..3))
  for kind in Touch.all {
    tab = open_phone()
    (at, tick, share) = (dice.below(4), dice.between(8, 32), 0.2 + 0.6 * dice.float())
    (fact, next) = (mended.facts[at], mended.facts[(at + 1) % 4])
    (lane, x, y) = spot(tab, fact.name, tick, share)
    other = [lane, lane_of(next.name), css(".clock")][dice.below(3)]

    // The finger sets off further one way than the other, and then turns the other way. A gauge's
    // stroke sets off level, since a slope is painted a little differently in more steps.
    far = (9.0 + 30.0 * dice.float()) * if dice.chance(0.5) { 1.0 } else { -1.0 }
    near = if kind == :strokes and fact.scale == :gauge {
      0.0
    } else {
      far * (1.6 * dice.float() - 0.8)
    }

    path: List<(F64, F64)> = match kind {
      :taps | :is_interrupted => []
      :scrolls => [(near, far), (near + if tick > 20 { -100.0 } else { 100.0 }, far)]
      else => [(far, near), (far, near - 100.0)]
    }

    // The mouse's stroke is undone, so there's something to redo.
    tab.point_at(lane, x, y)
    tab.pointer_down()
    for (right, down) in path { tab.point_at(lane, x + right, y + down) }
    tab.pointer_up()
    by_mouse = saved(tab)
    if by_mouse == mended { continue }
    tab.press("ctrl+z")

    if kind == :joins { tab.finger_down(other, 20.0, 10.0, finger: 2) }
    tab.finger_down(lane, x, y)
    if kind == :is_joined { tab.finger_down(other, 20.0, 10.0, finger: 2) }
    if kind is :is_joined | :joins and dice.chance(0.5) { tab.finger_up(finger: 2) }
    expect saved(tab) == mended
    for (right, down) in path { tab.finger_move(lane, x + right, y + down) }
    if kind == :is_interrupted { tab.cancel_touch() } else { tab.finger_up() }

    if kind is :taps | :strokes {
      expect saved(tab) == by_mouse
      tab.press("ctrl+z")
    }

    expect saved(tab) == mended and tab.is_disabled("Undo") and tab.is_enabled("Redo")
    tab.close()
  }
}

test "a stroke goes on if it turns upward straight after setting off, and the page stays put" {
  tab = open_phone()
  (lane, x, y) = spot(tab, "Hunger", 11, 0.5)
  top = tab.bounding_box(lane).y
  tab.finger_down(lane, x, y)
  for (right, up) in [(9.0, 0.0), (9.0, 100.0)] { tab.finger_move(lane, x + right, y - up) }
  tab.finger_up()
  expect painting(tab, "Hunger") == "00000000005X1111111122222222222333333333"
  expect tab.bounding_box(lane).y == top
}

test "a second finger ends a stroke, which keeps what it had painted" {
  tab = open_phone()
  touch(tab, "Night", 3)
  slide(tab, "Night", 6)
  touch(tab, each("Night", "Danger"), 30, finger: 2)
  slide(tab, "Night", 12)
  tab.finger_up(finger: 2)
  slide(tab, "Night", 18)
  tab.finger_up()
  touch(tab, "Night", 20)
  tab.finger_up()
  expect painting(tab, "Night") == "0011110000000000000100000000000000000000"
  for _ in 0..2 { tab.click("Undo") }
  expect saved(tab) == mended and tab.is_disabled("Undo")
}

fn has_popover(tab: BrowserTab) -> Bool { tab.count(css("[aria-expanded=true]")) > 0 }

test "a click or a drag that closes a popover paints nothing, and the next click does" {
  tab = open_mended(1500, 950)
  tab.click("Edit situation")
  tab.type("Situation's name", "Raid")
  expect has_popover(tab)
  click_lane(tab, "Danger", 3, 0.98)
  expect not has_popover(tab) and saved(tab).situations[0].name == "Raid"
  expect painting(tab, "Danger").starts_with("0001")
  wait(1s)
  click_lane(tab, "Danger", 3, 0.98)
  expect painting(tab, "Danger").starts_with("00X1")

  tab.click("Edit Hunger")
  point(tab, "Night", 30, 0.5)
  tab.pointer_down()
  point(tab, "Night", 35, 0.5)
  tab.pointer_up()
  expect not has_popover(tab) and painting(tab, "Night") == "0".repeat(40)
}

test "any press on a lane only closes whichever popover or menu is open, and the next one paints" {
  set_time_limit(5m)
  (width, height, has_touch) = each((1500, 950, false), (820, 1100, true), (390, 800, true))
  tab = open_mended(width, height, has_touch: has_touch)
  var dice = random.new(width)
  for opener in ["Edit situation", "Edit Danger", "Edit Night", "Add fact"] {
    for distance in [0.0, 40.0] {
      tab.hover(lane_of("Night"))
      tab.click(opener)
      wait(1s)
      expect has_popover(tab)

      // A point on a lane that's in the open, at a height that would change it.
      panel = tab.bounding_box(css(".floating-panel:not(#kit-tip)"))
      points = tab.bounding_boxes(css(".levels"))
        .flat_map(lane => [0.05, 0.45, 0.85].map(share => BoundingBox {
          x: lane.x + share * lane.width,
          y: lane.y + 1.5,
          width: 1.0,
          height: 1.0,
        }))
        .filter(it => not it.overlaps(panel))
      at = points[dice.below(points.size)]

      press_at(tab, at.x, at.y, has_touch, distance: distance)

      // Stet's menu, unlike its popover, waits for a click, and a finger that slides gives none.
      if opener == "Add fact" and has_touch and distance > 0.0 { tab.press("escape") }
      expect not has_popover(tab) and saved(tab) == mended and tab.is_disabled("Undo")

      // A menu's backdrop takes the first press, so a quick second would be a double click on that.
      if opener == "Add fact" { wait(1s) }
      press_at(tab, at.x, at.y, has_touch, distance: distance)
      expect saved(tab) != mended
      tab.press("ctrl+z")
    }
  }
}

test "two renamings that a press on a lane closed are undone one at a time" {
  tab = open_mended(1500, 950)
  for name in ["Raid", "Siege"] {
    tab.click("Edit situation")
    tab.type("Situation's name", name)
    click_lane(tab, "Danger", 3, 0.98)
  }

  tab.click("Undo")
  expect saved(tab).situations[0].name == "Raid"
}

test "a stroke ends if a new layout takes its lane away" {
  tab = open_mended(1500, 950)
  point(tab, "Night", 3, 0.5)
  tab.pointer_down()
  tab.resize(900, 1400)
  wait(1s)
  point(tab, "Night", 8, 0.5)
  tab.pointer_up()
  expect painting(tab, "Night") == "0010000000000000000000000000000000000000"
}
