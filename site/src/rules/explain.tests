import random
import ./examples { Example }
import ./guards { drawn_guard, greeter, guard_of, hunger, names_in }
import ./project { Fact, Situation }
import ./sketches { Few, Seed, grown_outline }

// What's said of one of the guard's boxes while the wolf is at the fence.
fn said(title: Str, tick: Size) -> Text {
  guard = Example.guard.project()
  analysis = study.of(guard)
  why(guard, analysis, 0, tick - 1, analysis.titles.find(title) else panic("there's no such box"))
}

test "a box that's tried says how it answered" {
  expect said("Danger ≥ 6?", 8) == "Fails, because Danger is 5."
  expect said("Danger ≥ 6?", 9) == "Passes, because Danger is 6."
  expect said("Trader here?", 1) == "Fails, because Trader here is no."
  expect said("Patrol", 5) == "Running, with 1 more tick to go."
  expect said("Patrol", 6) == "Running, and finishes on this tick."
  expect said("Defend", 1) == "Fails at “Danger ≥ 6?”, and goes no further."
  expect said("Rounds", 7) == "Running, and has got to “Wait”."
  expect said("Village guard", 9) == "Takes “Defend”, its first child that doesn't fail."
}

test "a box that isn't tried says what was in its way" {
  expect said("Patrol", 7) == "It's already done, and its sequence has moved on."
  expect said("Patrol", 9) == "Not tried, because “Defend” has a higher priority."
  expect said("Patrol", 11) == "Interrupted, because “Defend” has a higher priority."
  expect said("Fight the wolf", 10) == "Interrupted, because “Danger ≥ 6?” failed before it."
  expect said("Ring the bell", 9) == "Not tried, because it's still the turn of “Fight the wolf”."
  expect said("Sleep", 1) == "Unreachable. It's inside “Bedtime”, which is unreachable."
}

test "a test gives the painted level too, where that differs" {
  eater = guard_of("? .>Snack ..b>=4 ..Eat:2,b-3 .Patrol:6", [hunger(8, 1, 40)])
  expect [2, 3, 5].map(tick => why(eater, study.of(eater), 0, tick - 1, 2)) == [
    "Passes, because Hunger is 8.",
    "Passes, because Hunger is 5 (painted as 8).",
    "Fails, because Hunger is 2 (painted as 8).",
  ]
  expect why(greeter(), study.of(greeter()), 0, 5, 2)
    == "Fails, because Trader here is no (painted as yes)."
}

test "every box of any tree has an explanation" (seeds: List<(Seed, Few)>, now: Few) {
  facts = List.filled_by(2, id => Fact { id, name: "Fact", scale: :gauge })
  grown = Project { outline: grown_outline(seeds), facts, situations: [Situation { name: "Day" }] }
  analysis = study.of(grown)
  for at in 0..analysis.tree.count() { expect why(grown, analysis, 0, now, at).ends_with(".") }
}

test "a skipped box blames the one where the tick turned away from it" (seed: u32) {
  var dice = random.new(seed)
  guard = drawn_guard(edit dice)
  analysis = study.of(guard)
  (tree, situation, now) = (analysis.tree, dice.below(2), dice.below(15))
  statuses = analysis.trials[situation].run.ticks[now].statuses
  for at, status in statuses {
    if status != :skipped or analysis.reasons[at] is not none { continue }

    // The tick stopped at the innermost group that it came to, or at an earlier child of that.
    var blamed = 0
    for other in 1..at {
      if statuses[other] != :skipped and tree.is_within(at, group_of(analysis, other)) {
        blamed = other
      }
    }

    expect names_in(why(guard, analysis, situation, now, at)) == [analysis.titles[blamed]]
  }
}
