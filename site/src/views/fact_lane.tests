import random
import test_tabs { BrowserTab, css, open_blank_tab, open_tab }
import ./reading { go_to_tick, levels, lit_branch }

with test_tabs

// Moves the pointer to a tick of a fact's lane, at a share of the lane's height.
fn point(tab: BrowserTab, fact: Int, tick: Int, share: F64) {
  lane = css("#levels-{fact}")
  size = tab.bounding_box(lane)
  tab.point_at(lane, size.width * (F64(tick) - 0.5) / 40.0, size.height * (1.0 - share))
}

test "a stroke paints a gauge, changes the run, and is undone in one step" {
  tab = open_tab("/")
  point(tab, 2, 1, 0.9)
  tab.pointer_down()
  point(tab, 2, 4, 0.3)
  expect tab.is_visible("Tick 4: 3")
  tab.pointer_up()
  point(tab, 2, 5, 0.9)
  expect levels(tab, 2, 5) == "9 7 5 3 0" and lit_branch(tab).last() == "Eat an apple"
  tab.click("Undo")
  expect levels(tab, 2, 5) == "0 0 0 0 0" and tab.is_disabled("Undo")
}

test "a stroke on a flag turns it on, and the next turns it off" {
  tab = open_tab("/")
  for (from, to) in [(2, 6), (4, 3)] {
    point(tab, 3, from, 0.5)
    tab.pointer_down()
    point(tab, 3, to, 0.5)
    tab.pointer_up()
  }

  expect levels(tab, 3, 7) == "0 1 0 0 1 1 0"
  tab.click("Undo")
  expect levels(tab, 3, 7) == "0 1 1 1 1 1 0"
}

test "a touch that's canceled stops painting" {
  tab = open_blank_tab()
  tab.add_touch_screen()
  tab.visit("/")
  tab.finger_down(css("#levels-3"), 3.0, 10.0)
  tab.cancel_touch()
  point(tab, 3, 4, 0.5)
  expect levels(tab, 3, 4) == "1 0 0 0"
}

test "a lane's field sets the fact until its next change, in this situation only" {
  tab = open_tab("/")
  tab.click("Market day")
  go_to_tick(tab, 4)
  expect tab.value("Hunger from this tick") == "2"
  tab.type("Hunger from this tick", "10")
  expect levels(tab, 2, 7) == "1 1 2 10 10 3 3"
  tab.click("Wolf at the fence")
  expect levels(tab, 2, 7) == "0 0 0 0 0 0 0"
}

test "the arrow keys in a lane's field leave the later levels alone" {
  tab = open_tab("/")
  tab.click("Market day")
  for _ in 0..3 { tab.press_in("Hunger from this tick", "down") }
  expect levels(tab, 2, 9) == "4 4 2 2 2 3 3 3 4"
}

test "any way to a level by the arrow keys paints what choosing it would" {
  set_time_limit(2m)
  var dice = random.new(each(0..4))
  (keys, mouse) = (open_tab("/"), open_tab("/", browser: "mouse"))
  for _ in 0..4 {
    (fact, name) = [(1, "Danger"), (2, "Hunger"), (4, "Night")][dice.below(3)]
    (field, tick) = ("{name} from this tick", dice.between(1, 40))
    day = ["Wolf at the fence", "A long night"][dice.below(2)]
    for tab in [keys, mouse] {
      tab.click(day)
      go_to_tick(tab, tick)
    }

    for _ in 0..6 {
      keys.press_in(field, if dice.chance(0.6) { "down" } else { "up" })
    }

    mouse.type(field, keys.value(field))
    expect levels(keys, fact, 40) == levels(mouse, fact, 40)
  }
}

test "a gauge has a line at each level that the tree tests" {
  tab = open_tab("/")
  expect tab.attribute(css("#levels-1 .threshold"), "data-level") == "6"
  expect tab.count(css("#levels-2 .threshold")) == 2 and tab.count(css("#levels-3 .threshold")) == 0
}
