import random
import test_tabs { BrowserTab, css, open_blank_tab, open_tab }
import ../rules/guards { fact_named, greeter, guard_of, hunger }
import ../testing/acting { across, click_lane, go_to_tick, point }
import ../testing/opening { open_file, open_mended }
import ../testing/reading { clock, lane_of, levels, lit_branch, painting }

with test_tabs

test "a stroke paints a gauge, changes the run, and is undone in one step" {
  tab = open_tab("/")
  point(tab, "Hunger", 1, 0.9)
  tab.pointer_down()
  point(tab, "Hunger", 4, 0.3)
  expect tab.is_visible("Tick 4: 3")
  tab.pointer_up()
  point(tab, "Hunger", 5, 0.9)
  expect levels(tab, "Hunger", 5) == "9 7 5 3 0" and lit_branch(tab).last() == "Eat an apple"
  tab.click("Undo")
  expect levels(tab, "Hunger", 5) == "0 0 0 0 0" and tab.is_disabled("Undo")
}

test "a stroke on a flag turns it on, and the next turns it off" {
  tab = open_tab("/")
  for (from, to) in [(2, 6), (4, 3)] {
    point(tab, "Trader here", from, 0.5)
    tab.pointer_down()
    point(tab, "Trader here", to, 0.5)
    tab.pointer_up()
  }

  expect levels(tab, "Trader here", 7) == "0 1 0 0 1 1 0"
  tab.click("Undo")
  expect levels(tab, "Trader here", 7) == "0 1 1 1 1 1 0"
}

test "a touch that's canceled stops painting" {
  tab = open_blank_tab()
  tab.add_touch_screen()
  tab.visit("/")
  tab.finger_down(lane_of("Trader here"), 3.0, 10.0)
  tab.finger_move(lane_of("Trader here"), 12.0, 10.0)
  tab.cancel_touch()
  point(tab, "Trader here", 4, 0.5)
  expect levels(tab, "Trader here", 4) == "1 0 0 0"
}

test "a lane's field sets the fact until its next change, in this situation only" {
  tab = open_tab("/")
  tab.click("Market day")
  go_to_tick(tab, 4)
  expect tab.value("Hunger from this tick") == "2"
  tab.type("Hunger from this tick", "10")
  expect levels(tab, "Hunger", 7) == "1 1 2 10 10 3 3"
  tab.click("Wolf at the fence")
  expect levels(tab, "Hunger", 7) == "0 0 0 0 0 0 0"
}

test "the arrow keys in a lane's field leave the later levels alone" {
  tab = open_tab("/")
  tab.click("Market day")
  for _ in 0..3 { tab.press_in("Hunger from this tick", "down") }
  expect levels(tab, "Hunger", 9) == "4 4 2 2 2 3 3 3 4"
}

test "any way to a level by the arrow keys paints what choosing it would" {
  set_time_limit(2m)
  var dice = random.new(each(0..4))
  (keys, mouse) = (open_tab("/"), open_tab("/", browser: "mouse"))
  for _ in 0..4 {
    fact = ["Danger", "Hunger", "Night"][dice.below(3)]
    (field, tick) = ("{fact} from this tick", dice.between(1, 40))
    day = ["Wolf at the fence", "A long night"][dice.below(2)]
    for tab in [keys, mouse] {
      tab.click(day)
      go_to_tick(tab, tick)
    }

    for _ in 0..6 {
      keys.press_in(field, if dice.chance(0.6) { "down" } else { "up" })
    }

    mouse.type(field, keys.value(field))
    expect levels(keys, fact, 40) == levels(mouse, fact, 40)
  }
}

// A finger on the ruler leaves the focus in whichever field has it.
fn touch_ruler(tab: BrowserTab, from: Int, to: Int) {
  ruler = css(".ruler")
  tab.finger_down(ruler, across(tab, ruler, from), 12.0)
  if to != from { tab.finger_move(ruler, across(tab, ruler, to), 12.0) }
  tab.finger_up()
  expect clock(tab) == "Tick {to} of 40"
}

test "a choice at a tick that was tapped keeps the choice before it" {
  tab = open_mended(820, 1100, has_touch: true)
  for (tick, choice) in [(10, "yes"), (20, "no")] {
    touch_ruler(tab, tick, tick)
    tab.type("Night from this tick", choice)
  }

  expect painting(tab, "Night") == "0000000001111111111000000000000000000000"
  tab.click("Undo")
  expect painting(tab, "Night") == "0000000001111111111111111111111111111111"
}

test "choices are all kept when a finger slides along the ruler between them" {
  tab = open_mended(820, 1100, has_touch: true)
  for (from, tick, choice) in [(1, 1, "9"), (1, 25, "5"), (25, 35, "8")] {
    touch_ruler(tab, from, tick)
    tab.type("Hunger from this tick", choice)
  }

  expect painting(tab, "Hunger") == "9999999999111111111122225555555333888888"
}

test "the arrow keys leave the next stretch alone on a touch screen too" {
  tab = open_mended(820, 1100, has_touch: true)
  for _ in 0..3 { tab.press_in("Hunger from this tick", "down") }
  expect painting(tab, "Hunger") == "3333333333111111111122222222222333333333"
}

test "a finger that comes back to a tick finds its stretch as it is now" {
  tab = open_mended(820, 1100, has_touch: true)
  tab.type("Hunger from this tick", "1")
  for tick in [30, 1] { touch_ruler(tab, tick, tick) }
  tab.type("Hunger from this tick", "5")
  expect painting(tab, "Hunger") == "5555555555555555555522222222222333333333"
}

test "choices paint the same whether a finger or the keys pick their ticks" {
  set_time_limit(2m)
  var dice = random.new(each(0..3)), now = 1
  (finger, keys) =
    (open_mended(820, 1100, has_touch: true), open_mended(820, 1100, browser: "keys"))
  for _ in 0..8 {
    // With few ticks and levels, stretches are often joined and come back to.
    for _ in 0..dice.between(1, 2) {
      tick = [1, 11, 15][dice.below(3)]
      if tick == now { continue }
      touch_ruler(finger, if dice.chance(0.5) { now } else { tick }, tick)
      go_to_tick(keys, tick)
      now = tick
    }

    level = dice.below(3)
    for tab in [finger, keys] { tab.type("Hunger from this tick", "{level}") }
    expect painting(finger, "Hunger") == painting(keys, "Hunger")
  }
}

test "a gauge has a line at each level that the tree tests" {
  tab = open_tab("/")
  expect tab.attribute(lane_of("Danger", inside: ".threshold"), "data-level") == "6"
  expect tab.count(lane_of("Hunger", inside: ".threshold")) == 2
    and tab.count(lane_of("Trader here", inside: ".threshold")) == 0
}

// The level at which a fact's painting is outlined on each of its first ticks, or else a dash.
fn outlines(tab: BrowserTab, fact: Str, count: Size) -> Text {
  found = List.filled_by(count, at => lane_of(fact, inside: ".painted[data-tick='{at + 1}']"))
  found
    .map(it => if tab.count(it) == 0 { "-" } else { tab.attribute(it, "data-level") else "?" })
    .join(" ")
}

fn open_eater() -> BrowserTab {
  open_file(guard_of("? .>Snack ..b>=4 ..Eat:2,b-3 .Patrol:6", [hunger(8, 1, 40)]))
}

test "a lane draws the levels, outlines the painting where it differs, and marks each effect" {
  tab = open_eater()
  expect levels(tab, "Hunger", 7) == "8 8 5 5 2 2 2"
    and outlines(tab, "Hunger", 7) == "- - 8 8 8 8 8"
  expect tab.count(css(".painted")) == 38 and tab.count(css(".shift")) == 2
  expect tab.is_visible(
    lane_of("Hunger", inside: ".shift[title='Tick 3: “Eat” changed Hunger from 8 to 5']")
  )
  mark = tab.bounding_box(css(".shift[title='Tick 5: “Eat” changed Hunger from 5 to 2']"))
  bar = tab.bounding_box(lane_of("Hunger", inside: ".bar:nth-child(5)"))
  expect bar.x < mark.x + mark.width / 2.0 < bar.x + bar.width
  expect (tab.bounding_box(css(".painted[data-tick='5']")).x - bar.x).abs() < 1.0
}

test "a lane's field edits the painting, and has the level beside it where that differs" {
  (tab, beside) = (open_eater(), css("#current-{fact_named("Hunger").id}"))
  expect tab.texts(beside) == []
  go_to_tick(tab, 6)
  expect tab.value("Hunger from this tick") == "8" and tab.texts(beside) == ["2"]
  tab.type("Hunger from this tick", "9")
  expect levels(tab, "Hunger", 7) == "8 8 5 5 2 3 3"
    and outlines(tab, "Hunger", 7) == "- - 8 8 8 9 9"
  expect tab.texts(beside) == ["3"]
}

test "the brush flips a flag's painting, whatever an effect has made its level" {
  tab = open_file(greeter())
  expect levels(tab, "Trader here", 9) == "0 0 1 1 1 0 0 0 0"
    and outlines(tab, "Trader here", 9) == "- - - - - 1 1 1 1"
  click_lane(tab, "Trader here", 8, 0.5)
  expect levels(tab, "Trader here", 9) == "0 0 1 1 1 0 0 0 1"
    and outlines(tab, "Trader here", 9) == "- - - - - 1 1 - -"
  point(tab, "Hunger", 7, 0.1)
  tab.pointer_down()
  expect tab.is_visible("Tick 7: 3 (painted as 1)")
}
