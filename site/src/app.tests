import random
import test_tabs { becomes_true, css, open_tab }
import ./rules/effects { Effect, Verb, max_effects }
import ./rules/project { Project, Situation, max_facts, max_situations, timeline_ticks }
import ./rules/sketches { gauges, outline_of }
import ./rules/tree { Cooldown, max_cooldown }
import ./testing/acting { point }
import ./testing/opening { copy_link, open_saved }
import ./testing/reading { card_details, cards, clock, lit_branch, notes, painting, saved, titles }

with test_tabs

test "README.md's example runs as it's written" {
  (tab, why) = (open_tab("/"), css(".why"))
  expect tab.is_visible("Problems 4") and cards(tab)[0] == "Dithering: Fight the wolf ⇄ Patrol"
  expect card_details(tab)[0] == "They swap 8 times on ticks 9–16 of “Wolf at the fence”."

  tab.click("Show Fight the wolf ⇄ Patrol")
  expect clock(tab) == "Tick 9 of 40" and tab.count(css(".turn.dithering")) > 0
  expect tab.texts(css(".box.lit[aria-pressed=true] .title")) == ["Fight the wolf"]

  tab.click("Next tick")
  expect lit_branch(tab).last() == "Patrol"
  expect tab.texts(why) == ["Tick 10: Interrupted, because “Danger ≥ 6?” failed before it."]

  tab.click("Make “Defend” commit")
  expect tab.is_visible("Problems 3") and not cards(tab).any(it => it.starts_with("Dithering"))
  expect tab.count(css(".turn.dithering")) == 0
  expect tab.is_visible("Fight the wolf, ticks 9–13, finished")
  expect tab.is_visible("Ring the bell, ticks 14–15, finished")
  expect tab.texts(why) == ["Tick 10: Running, with 3 more ticks to go."]
}

test "the page and its tables fit a phone, a tablet and a laptop" {
  set_time_limit(2m)
  tab = open_tab("/")
  tab.resize(each(360, 800, 1024), 740)
  tab.click("Show Bedtime")
  expect 0.0 <= tab.bounding_box(css(".box[aria-pressed=true]")).y < 740.0
  for choice in ["Interrupted 9", "Totals"] {
    tab.click(choice)
    expect not tab.overflows_horizontally(css("html"))
    expect tab.bounding_box(css("table")).width <= tab.bounding_box(css(".report")).width
  }
}

test "clicking and typing at random breaks nothing" {
  set_time_limit(5m)
  open_tab("/").run_random_steps(200)
}

// As many boxes, facts and situations as are allowed, with noise on every track.
fn largest_project() -> Project {
  var noise = random.new(1), sketch = "?"
  for branch in 0..26 {
    sketch.add(" .> ..{Char(u8(97 + branch % 8))}>={5 + noise.below(6)} ..Act{branch}:3")
  }

  facts = gauges[..max_facts]
  var situations =
    List.filled_by(max_situations, at => Situation { name: "A very long day, no. {at}" })
  for edit situation in situations {
    for fact in facts {
      situation.tracks[fact.id] = List.filled_by(timeline_ticks, _ => noise.below(11))
    }
  }

  Project { outline: outline_of("{sketch} .Idle:2"), facts, situations }
}

// Nearly every box is an action with all the effects that it can have, and a long name that packs
// badly.
fn largest_with_effects() -> Project {
  var largest = largest_project(), noise = random.new(2)
  largest.outline = outline_of("? .>" + " ..Act:1".repeat(78))
  for at in 2..largest.outline.rows.size {
    first = noise.below(max_facts)
    largest.outline.rows[at].name =
      List.filled_by(24, _ => "{Char.of(0x1F300 + noise.below(700)) else 'x'}").join("")
    largest.outline.rows[at].effects = List.filled_by(max_effects, place => Effect {
      fact: gauges[(first + place) % max_facts].id,
      verb: Verb.all[noise.below(3)],
      amount: noise.between(1, 10),
    })
  }

  largest
}

fn largest_with_cooldowns() -> Project {
  var largest = largest_project()
  for branch in 0..26 {
    largest.outline.rows[1 + 3 * branch].cooldown = Cooldown(max_cooldown - branch)
  }

  largest
}

test "the largest project of each kind can be edited and shared, and says that it's full" {
  set_time_limit(2m)
  kind = each("plain", "effects", "cooldowns")
  tab = open_saved(match kind {
    "effects" => largest_with_effects()
    "cooldowns" => largest_with_cooldowns()
    else => largest_project()
  })

  for level in 0..=10 { tab.type("Fact 1 from this tick", "{level}") }
  tab.click("Add wait")
  expect tab.is_visible("A tree can hold up to 80 boxes.")
  friend = open_tab(copy_link(tab), browser: "friend")
  expect becomes_true(10s, () => titles(friend).size == 80)
  expect saved(friend) == saved(tab)
  match kind {
    "effects" => expect notes(friend).size == 78 * 3
    "cooldowns" => expect notes(friend) == List.filled_by(26, at => "cooldown {40 - at}")
    else => expect notes(friend) == []
  }
}

test "the largest project can be rewired and back, and painted" {
  set_time_limit(2m)
  largest = largest_project()
  tab = open_saved(largest)
  tab.press_in(css("#box-2"), "enter")
  for _ in 0..3 { tab.press_in("Wired to", "down") }
  expect saved(tab) != largest
  for _ in 0..3 { tab.press("up") }
  expect saved(tab) == largest

  point(tab, "Fact 1", 1, 0.98)
  tab.pointer_down()
  point(tab, "Fact 1", 40, 0.98)
  tab.pointer_up()
  expect painting(tab, "Fact 1") == "X".repeat(40)
}
