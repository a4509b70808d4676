import json
import test_tabs { BrowserTab, css, open_tab }
import ../rules/guards { danger, day_of, defend, guard_of, peace, raid, trader, turns_of }
import ../rules/study
import ../testing/opening { open_file }
import ../testing/reading { card_details, cards, clock, saved, sequences, titles }

with test_tabs

test "the guard's four problems are explained, and marked on the tree" {
  tab = open_tab("/")
  expect cards(tab) == [
    "Dithering: Fight the wolf ⇄ Patrol",
    "Unreachable: Go to the inn and Eat stew",
    "Unreachable: Bedtime",
    "Crowded out: Welcome",
  ]
  expect card_details(tab) == [
    "They swap 8 times on ticks 9–16 of “Wolf at the fence”.",
    "Whenever the tests that open “Supper” would pass, “Snack” comes first and can't fail.",
    "“Rounds” comes first and can't fail, so nothing below it is ever tried.",
    "It's ready on 6 ticks, and always loses to “Snack”. Another situation might let it run.",
  ]
  expect tab.texts(css(".box.unreachable .title"))
    == ["Go to the inn", "Eat stew", "Bedtime", "Night?", "Sleep"]
  expect tab.texts(css(".box.crowded .title")) == ["Welcome"]
}

test "Show goes to the situation, the tick and the box" {
  tab = open_tab("/")
  tab.click("Show Welcome")
  expect clock(tab) == "Tick 13 of 40"
  expect tab.texts(css(".timeline [aria-selected=true]")) == ["Market day"]
  expect tab.texts(css(".box[aria-pressed=true] .title")) == ["Welcome"]
  tab.click("Show Fight the wolf ⇄ Patrol")
  expect clock(tab) == "Tick 9 of 40"
  expect tab.texts(css(".box[aria-pressed=true] .title")) == ["Fight the wolf"]
}

test "each repair does what it says, until no problems are left" {
  tab = open_tab("/")
  tab.double_click("Make “Defend” commit")
  expect tab.is_visible("Problems 3") and tab.count(css(".turn.dithering")) == 0
  tab.click("Move “Bedtime” above “Rounds”")
  tab.click("Move “Supper” above “Snack”")
  expect not tab.is_visible("No problems found.")
  tab.click("Move “Welcome” above “Snack”")
  expect sequences(tab) == ["Defend", "Supper", "Welcome", "Snack", "Bedtime", "Rounds"]
  expect tab.is_visible("No problems found.") and tab.count(css(".box.unreachable")) == 0
}

test "Enter takes one repair, however often it's pressed" {
  tab = open_tab("/")
  began = titles(tab)
  tab.focus("Move “Supper” above “Snack”")
  for _ in 0..3 { tab.press("enter") }
  expect sequences(tab) == ["Defend", "Supper", "Snack", "Welcome", "Rounds", "Bedtime"]
  expect tab.is_visible("Problems 3")
  tab.click("Undo")
  expect titles(tab) == began and tab.is_disabled("Undo")
}

fn is_in_report_on_no_repair(tab: BrowserTab) -> Bool {
  tab.count(css(".report:focus-within")) == 1 and tab.count(css(".repair:focus")) == 0
}

test "however a repair is taken, the focus stays in the report, and on no repair" {
  set_time_limit(2m)
  tab = open_tab("/")
  way = each("enter", "space", "click", "double click")
  for (card, left) in [(2, 3), (1, 2), (2, 1), (1, 0)] {
    repair = css(".finding:nth-child({card}) .repair")
    match way {
      "click" => tab.click(repair)
      "double click" => tab.double_click(repair)
      else => tab.press_in(repair, way)
    }

    expect tab.is_visible("Problems {left}") and is_in_report_on_no_repair(tab)
  }
}

test "an undo doesn't slide another repair under the focus" {
  tab = open_tab("/")
  tab.click("Make “Defend” commit")
  tab.press_in("Move “Supper” above “Snack”", "ctrl+z")
  expect tab.is_visible("Problems 4") and is_in_report_on_no_repair(tab)
}

test "a crowded branch inside a group is marked and shown" {
  tab = open_file(guard_of("? {defend} {peace}", raid))
  expect cards(tab) == ["Crowded out: Welcome"]
  expect tab.is_visible("Problems 1") and tab.count(css(".repair")) == 0
  expect tab.texts(css(".box.crowded text")) == ["Welcome", "crowded out", "failed"]
  tab.click("Show Welcome")
  expect clock(tab) == "Tick 13 of 40"
}

test "a crowded branch inside a group is repaired there" {
  tab = open_file(guard_of("? {defend} {peace}", raid + [trader(31, 32)]))
  tab.click("Show Welcome")
  expect clock(tab) == "Tick 13 of 40"
  tab.click("Move “Welcome” above “Snack”")
  expect sequences(tab) == ["Defend", "Welcome", "Snack"]
  expect tab.is_visible("No problems found.")
}

test "dithering with a short action is hatched, and can be repaired" {
  guard = guard_of("? {defend} .Patrol:1", [danger(6, 3, 4), danger(6, 7, 8)])
  tab = open_file(guard)
  expect card_details(tab) == ["They swap 4 times on ticks 3–9 of “Day”."]
  expect tab.count(css(".turn.dithering")) == 4
  expect [3, 4, 5, 6].filter_map(
    at => tab.attribute(css(".turn.dithering:nth-child({at})"), "title")
  )
    == [
      "Fight, ticks 3–4, interrupted",
      "Patrol, tick 5, finished",
      "Patrol, tick 6, finished",
      "Fight, ticks 7–8, interrupted",
    ]
  tab.click("Make “Defend” commit")
  expect tab.is_visible("No problems found.") and tab.count(css(".turn.dithering")) == 0
}

test "a branch of two steps is named, shown, hatched and repaired" {
  alarms = [3, 7, 11, 15].map(first => danger(6, first, first + 1))
  tab = open_file(guard_of("? .>Defend ..a>=6 ..Draw:1 ..Fight:5 .Patrol:6", alarms))
  expect cards(tab) == ["Dithering: Defend ⇄ Patrol"]

  // Each alarm has a turn of Draw and one of Fight, and there's a patrol between each two.
  expect tab.count(css(".turn.dithering")) == 11
  tab.click("Show Defend ⇄ Patrol")
  expect clock(tab) == "Tick 3 of 40"
  expect tab.texts(css(".box[aria-pressed=true] .title")) == ["Defend"]
  tab.click("Make “Defend” commit")
  expect tab.is_visible("No problems found.") and tab.count(css(".turn.dithering")) == 0
}

test "a stumble in a day of chores isn't hatched" {
  guard = guard_of("? .>Chores ..a<6 ..Chop:2 ..Stack:2", [danger(6, 20, 20), danger(6, 32, 32)])
  tab = open_file(guard)
  expect cards(tab) == ["Idle: Day"]
  expect tab.count(css(".turn.interrupted")) == 2 and tab.count(css(".turn.dithering")) == 0
}

test "committing a sequence changes nothing else in the project, not even one inside it" {
  sketch = "? .>Defend ..a>=6 ..>Melee ...b<9 ...Fight:5 .Patrol:6"
  var guard = guard_of(sketch, [danger(6, 3, 4), danger(6, 7, 8)])
  tab = open_file(guard)
  tab.click("Make “Defend” commit")
  guard.outline.rows[1].kind = :sequence(true)
  expect tab.stored(:local, "project") == json.encode(guard)
}

// In the long night, the danger is 6 or more on ticks 22 to 28, which is just long enough to fight
// and ring. The rounds take eight ticks, so the third patrol has run for five when it's cut short.
test "the tables agree with a night that was worked out by hand" {
  tab = open_tab("/")
  tab.click("A long night")
  tab.click("Interrupted 1")
  expect tab.texts(css("tbody td")) == ["22", "Patrol", "Fight the wolf"]
  tab.click("Go to tick 22")
  expect clock(tab) == "Tick 22 of 40"
  tab.click("Totals")
  expect tab.texts(css("tbody td"))[..16].chunks(4).map(row => row.join(" "))
    == ["Patrol 27 3 1", "Wait 6 3 0", "Fight the wolf 5 1 0", "Ring the bell 2 1 0"]
}

test "a cut-off action is marked, its card shows the test, and committing lets it run" {
  var guard = guard_of("? .>Defend ..a>=6 ..Fight:5,a=0 ..Ring:2 .Patrol:6", [danger(8, 3, 20)])
  guard.situations[0].name = "Day 1"
  guard.situations.insert(0, day_of([]))
  tab = open_file(guard)
  expect tab.is_visible("Problems 1")
    and tab.texts(css(".finding :is(h3, p)")) == [
      "Cut off: Ring",
      "“Fight” makes “Danger ≥ 6?” fail on tick 8 of “Day 1”, so “Defend” never gets this far.",
    ]
  expect tab.texts(css(".box.cut-off text")) == ["Ring", "cut off"]

  tab.click("Show Ring")
  expect tab.texts(css(".timeline [aria-selected=true]")) == ["Day 1"]
  expect tab.texts(css(".box[aria-pressed=true] .title")) == ["Danger ≥ 6?"]
  expect tab.texts(css(".why")) == ["Tick 8: Fails, because Danger is 0 (painted as 8)."]

  tab.click("Make “Defend” commit")
  expect tab.is_visible("Ring, ticks 8–9, finished") and tab.is_visible("No problems found.")
  expect tab.count(css(".finding, .box.cut-off")) == 0
}

test "a card names up to four boxes, and counts the rest of a longer list" {
  tab = open_tab("/")
  for target in ["Start from", "A blank creature"] { tab.click(target) }
  for _ in 0..5 { tab.click("Add action") }
  expect cards(tab) == ["Unreachable: Action 2, Action 3, Action 4 and Action 5"]
  expect tab.count(css(".repair")) == 0
  tab.click("Add action")
  expect cards(tab) == ["Unreachable: Action 2, Action 3, Action 4 and 2 more"]
}

test "a sequence that's cut off starts no cooldown, until committing lets it finish" {
  sketch = "? .>Defend:10 ..a>=6 ..Fight:5,a-3 ..Ring:2 .Patrol:6"
  var guard = guard_of(sketch, [danger(8, 1, 9), danger(10, 10, 40)])
  guard.situations[0].name = "Day 1"
  tab = open_file(guard)
  expect turns_of(study.of(saved(tab)), "Fight") == [(1, 5), (10, 14)]
  expect cards(tab) == ["Cut off: Ring"]
  expect card_details(tab)
    == ["“Fight” makes “Danger ≥ 6?” fail on tick 6 of “Day 1”, so “Defend” never gets this far."]

  tab.click("Make “Defend” commit")
  repaired = study.of(saved(tab))
  expect turns_of(repaired, "Fight") == [(1, 5), (18, 22)]
  expect turns_of(repaired, "Ring") == [(6, 7), (23, 24)] and cards(tab) == []
  expect tab.count(css(".turn.interrupted")) == 1
  expect tab.is_visible("Patrol, ticks 14–17, interrupted")
}
