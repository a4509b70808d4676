import random
import ./examples { Example }
import ./guards {
  danger, drawn_guard, drawn_guard_with_cooldowns, greeter, guard_of, hunger, names_in, trader,
}
import ./sketches { Few, Seed, grown_outline }

// What's said of one of the guard's boxes while the wolf is at the fence.
fn said(title: Str, tick: Size) -> Text {
  guard = Example.guard.project()
  analysis = study.of(guard)
  why(guard, analysis, 0, tick - 1, analysis.titles.find(title) else panic("there's no such box"))
}

test "a box that's tried says how it answered" {
  expect said("Danger ≥ 6?", 8) == "Fails, because Danger is 5."
  expect said("Danger ≥ 6?", 9) == "Passes, because Danger is 6."
  expect said("Trader here?", 1) == "Fails, because Trader here is no."
  expect said("Patrol", 5) == "Running, with 1 more tick to go."
  expect said("Patrol", 6) == "Running, and finishes on this tick."
  expect said("Defend", 1) == "Fails at “Danger ≥ 6?”, and goes no further."
  expect said("Rounds", 7) == "Running, and has got to “Wait”."
  expect said("Village guard", 9) == "Takes “Defend”, its first child that doesn't fail."
}

test "a box that isn't tried says what was in its way" {
  expect said("Patrol", 7) == "It's already done, and its sequence has moved on."
  expect said("Patrol", 9) == "Not tried, because “Defend” has a higher priority."
  expect said("Patrol", 11) == "Interrupted, because “Defend” has a higher priority."
  expect said("Fight the wolf", 10) == "Interrupted, because “Danger ≥ 6?” failed before it."
  expect said("Ring the bell", 9) == "Not tried, because it's still the turn of “Fight the wolf”."
  expect said("Sleep", 1) == "Unreachable. It's inside “Bedtime”, which is unreachable."
}

test "a test gives the painted level too, where that differs" {
  eater = guard_of("? .>Snack ..b>=4 ..Eat:2,b-3 .Patrol:6", [hunger(8, 1, 40)])
  expect [2, 3, 5].map(tick => why(eater, study.of(eater), 0, tick - 1, 2)) == [
    "Passes, because Hunger is 8.",
    "Passes, because Hunger is 5 (painted as 8).",
    "Fails, because Hunger is 2 (painted as 8).",
  ]
  expect why(greeter(), study.of(greeter()), 0, 5, 2)
    == "Fails, because Trader here is no (painted as yes)."
}

// What's said of every box on a tick when the trader is there, and the wolf is on ticks 4 to 8.
fn all_said(sketch: Str, tick: Size) -> List<Text> {
  guard = guard_of(sketch, [trader(1, 40), danger(6, 4, 8)])
  analysis = study.of(guard)
  List.filled_by(analysis.tree.count(), at => why(guard, analysis, 0, tick - 1, at))
}

const blames_welcome = "Not tried, because “Welcome” is cooling down."

test "a sequence that's cooling down says how far it has got, and the boxes inside it blame it" {
  expect all_said("? .>Welcome:10 ..c>=1 ..Greet:3 .Patrol:6", 5)[1..4]
    == ["Fails, because it's cooling down (tick 2 of 10).", blames_welcome, blames_welcome]
  expect all_said(">Welcome:1 .>Inner:5 ..? ...Greet:3", 4) == [
    "Fails, because it's cooling down (tick 1 of 1).",
    blames_welcome,
    blames_welcome,
    blames_welcome,
  ]
}

test "a cooldown is only blamed if its sequence is tried" {
  sketch = "? .>Defend ..a>=6 ..Fight:5 .>Welcome:6 ..c>=1 ..Greet:3 .Patrol:6"
  expect all_said(sketch, 5)[4..7]
    .all(it => it == "Not tried, because “Defend” has a higher priority.")
  expect all_said(sketch, 9)[4..7]
    == ["Fails, because it's cooling down (tick 6 of 6).", blames_welcome, blames_welcome]
  expect all_said(sketch, 10)[4] == "Running, and has got to “Greet”."
  expect all_said("> .>Welcome:6 ..Greet:3 .Patrol:6", 5)[1..3] == [
    "It's already done, and its sequence has moved on.",
    "Not tried, because “Welcome” is already done.",
  ]
}

test "every box of any tree has an explanation" (seeds: List<(Seed, Few)>, now: Few) {
  grown = Project { ..guard_of("?", []), outline: grown_outline(seeds) }
  analysis = study.of(grown)
  for at in 0..analysis.tree.count() { expect why(grown, analysis, 0, now, at).ends_with(".") }
}

test "a skipped box blames the one where the tick turned away from it" (seed: u32) {
  var dice = random.new(seed)
  for guard in [drawn_guard(edit dice), drawn_guard_with_cooldowns(edit dice)] {
    expect_the_right_blame(guard, dice.below(2), dice.below(15))
  }
}

fn expect_the_right_blame(guard: Project, situation: Size, now: Size) {
  analysis = study.of(guard)
  tree = analysis.tree
  statuses = analysis.trials[situation].run.ticks[now].statuses
  for at, status in statuses {
    if status != :skipped or analysis.reasons[at] is not none { continue }

    // The tick stopped at the innermost group that it came to, or at an earlier child of that.
    var blamed = 0
    for other in 1..at {
      if statuses[other] != :skipped and tree.is_within(at, group_of(analysis, other)) {
        blamed = other
      }
    }

    expect names_in(why(guard, analysis, situation, now, at)) == [analysis.titles[blamed]]
  }
}
