import test_tabs { css, open_tab, wait }
import ../testing/acting { go_to_tick }
import ../testing/reading { clock, lane_of, levels, lit_branch }

with test_tabs

test "the running branch is lit on each tick" {
  tab = open_tab("/")
  expect lit_branch(tab) == ["Village guard", "Rounds", "Patrol"]
  go_to_tick(tab, 8)
  expect lit_branch(tab) == ["Village guard", "Rounds", "Wait"]
  expect tab.texts(css(".box.remembered .title")) == ["Patrol"]
  expect tab.texts(css(".failed.sort-sequence .title")) == ["Defend", "Snack", "Supper", "Welcome"]
  tab.click("Next tick")
  expect lit_branch(tab) == ["Village guard", "Defend", "Fight the wolf"]
  expect tab.texts(css(".box.passed .title")) == ["Danger ≥ 6?"]
  expect tab.count(css(".wire.lit")) == 3 and tab.count(css(".box.failed")) == 0
  go_to_tick(tab, 31)
  expect tab.texts(css(".box.lit .caption")) == ["priority", "sequence", "tick 3 of 5"]
}

test "playing stops at the end, and starts again from the top" {
  tab = open_tab("/")
  expect tab.is_disabled("Previous tick")
  tab.click("Play")
  wait(1300ms)
  expect clock(tab) == "Tick 3 of 40"
  tab.type("Speed", "fast")
  wait(10s)
  expect clock(tab) == "Tick 40 of 40" and tab.is_disabled("Next tick")
  tab.click("Play")
  expect clock(tab) == "Tick 1 of 40" and tab.is_visible("Pause")
}

test "scrubbing pauses" {
  tab = open_tab("/")
  tab.click("Play")
  go_to_tick(tab, 40)
  wait(5s)
  expect clock(tab) == "Tick 40 of 40" and tab.is_visible("Play")
}

test "the lanes show the chosen situation's facts and turns" {
  tab = open_tab("/")
  expect levels(tab, "Danger", 10) == "0 0 0 1 2 3 4 5 6 5"

  // The switches between Defend and Rounds are on ticks 9 to 16, with seven turns among them.
  expect tab.count(css(".turn.dithering")) == 7 and tab.count(css(".turn.interrupted")) == 9
  tab.click("Fight the wolf, tick 11, interrupted")
  expect clock(tab) == "Tick 11 of 40"
  tab.click("Market day")
  expect levels(tab, "Hunger", 10) == "1 1 2 2 2 3 3 3 4 4" and clock(tab) == "Tick 1 of 40"
  expect tab.is_visible("Eat an apple, ticks 9–10, finished")
}

test "turns, levels and the playhead line up with their ticks" {
  tab = open_tab("/")
  go_to_tick(tab, 29)
  bar = tab.bounding_box(lane_of("Danger", inside: ".bar:nth-child(29)"))
  lane = tab.bounding_box(lane_of("Danger"))
  fight = tab.bounding_box("Fight the wolf, ticks 29–33, finished")
  expect (tab.bounding_box(css(".playhead")).x - bar.x).abs() < 1.0
  expect (fight.x - bar.x).abs() < 1.0 and (fight.width - lane.width / 8.0).abs() < 2.0
  expect (bar.height - lane.height * 0.6).abs() < 1.0
}
