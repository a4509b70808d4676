import random
import ./examples { Example }
import ./guards {
  danger, drawn_guard_with_effects, fact_named, greeter, guard_of, hunger, levels_of, turns_of,
}
import ./lanes
import ./project { Project, Situation }
import ./run { Run }
import ./study { Study }

// A fact's level on each stretch of the first situation, as in "8 on 1–2, 5 on 3–40".
fn stretches(analysis: Study, fact: Str) -> Text {
  track = levels_of(analysis, fact)
  var found = List<Text>(), first = 1
  for now, level in track {
    if track.get(now + 1) == level { continue }
    found.push("{level} on {first}–{now + 1}")
    first = now + 2
  }

  found.join(", ")
}

test "he eats until he's no longer hungry, and then patrols" {
  analysis = study.of(guard_of("? .>Snack ..b>=4 ..Eat:2,b-3 .Patrol:6", [hunger(8, 1, 40)]))
  expect turns_of(analysis, "Eat") == [(1, 2), (3, 4)]
    and turns_of(analysis, "Patrol")[0] == (5, 10)
  expect stretches(analysis, "Hunger") == "8 on 1–2, 5 on 3–4, 2 on 5–40"
}

test "on Market day, two apples leave time to greet the trader, and the other days start afresh" {
  var guard = Example.guard.project()
  eaten = fact_named("Hunger").id
  guard.outline.rows[7].effects = [Effect { fact: eaten, verb: :lower, amount: 3 }]
  analysis = study.of(guard)
  expect turns_of(analysis, "Eat an apple", situation: 1) == [(9, 10), (21, 22)]
  expect turns_of(analysis, "Greet trader", situation: 1) == [(13, 15), (16, 18)]
  market = levels_of(analysis, "Hunger", situation: 1)
  expect [10, 11, 30, 31, 40].map(tick => market[tick - 1]) == [4, 1, 3, 0, 1]
  for day in [0, 2] {
    expect levels_of(analysis, "Hunger", situation: day) == guard.situations[day].track(eaten)
  }
}

test "an interrupted action changes nothing" {
  sketch = "? .>Defend ..a>=6 ..Fight:1 .>Snack ..b>=4 ..Eat:3,b=0 .Patrol:6"
  analysis = study.of(guard_of(sketch, [hunger(5, 1, 40), danger(6, 3, 3)]))
  expect turns_of(analysis, "Eat") == [(1, 2), (4, 6)]
  expect stretches(analysis, "Hunger") == "5 on 1–6, 0 on 7–40"
}

test "an effect stops at the bottom of the scale before the painting moves the fact" {
  spans = [hunger(4, 1, 2), hunger(7, 3, 9), hunger(8, 10, 40)]
  analysis = study.of(guard_of("? .>Snack ..b>=4 ..Eat:2,b-10 .Patrol:6", spans))
  expect stretches(analysis, "Hunger") == "4 on 1–2, 3 on 3–9, 4 on 10–11, 0 on 12–40"
  expect turns_of(analysis, "Eat") == [(1, 2), (10, 11)]
}

test "a wait's effect stops at the top of the scale before the painting moves the fact" {
  var guard = guard_of("? .Wait:4,b+4", [hunger(5, 1, 8), hunger(2, 9, 40)])
  guard.outline.rows[1].kind = :wait(4)
  expect stretches(study.of(guard), "Hunger") == "5 on 1–4, 9 on 5–8, 7 on 9–12, 10 on 13–40"
}

test "a yes-or-no fact keeps what an effect set until its painting changes" {
  analysis = study.of(greeter())
  expect turns_of(analysis, "Greet") == [(3, 5), (20, 22)]
  expect stretches(analysis, "Trader here")
    == "0 on 1–2, 1 on 3–5, 0 on 6–19, 1 on 20–22, 0 on 23–40"
  expect stretches(analysis, "Hunger") == "0 on 1–5, 2 on 6–22, 4 on 23–40"
}

// One fact's levels, from README.md's two steps and the log's finishes, moving by one at a time.
fn modeled(guard: Project, day: Situation, played: Run, fact: Fact) -> List<Int> {
  painted = day.track(fact.id)
  var level: Int = painted[0]
  var found: List<Int> = [level]
  for now in 1..painted.size {
    for event in played.log {
      if event.change != :finished or event.tick != now - 1 { continue }
      for effect in guard.outline.rows[event.action].effects {
        if effect.fact != fact.id { continue }
        level = match effect.verb {
          :raise => walked(level, effect.amount)
          :lower => walked(level, -effect.amount)
          :set => effect.amount
        }
      }
    }

    if fact.scale == :gauge {
      level = walked(level, painted[now] - painted[now - 1])
    } else if painted[now] != painted[now - 1] {
      level = painted[now]
    }

    found.push(level)
  }

  found
}

fn walked(level: Int, steps: Int) -> Int {
  if steps > 0 and level < 10 { return walked(level + 1, steps - 1) }
  if steps < 0 and level > 0 { walked(level - 1, steps + 1) } else { level }
}

test "every level matches the model" (seed: u32) {
  var dice = random.new(seed)
  guard = drawn_guard_with_effects(edit dice)
  for day, trial in study.of(guard).trials {
    for fact in guard.facts {
      expect lanes.given(trial.run, fact.id).map(level => Int(level))
        == modeled(guard, guard.situations[day], trial.run, fact)
    }
  }
}

test "painting the levels by hand, with no effects, gives the same run" (seed: u32) {
  var dice = random.new(seed)
  guard = drawn_guard_with_effects(edit dice)
  analysis = study.of(guard)
  var by_hand = copy guard
  for at in 0..by_hand.outline.rows.size { by_hand.outline.rows[at].effects = [] }
  for day, trial in analysis.trials {
    for fact in guard.facts {
      by_hand.situations[day].tracks[fact.id] = lanes.given(trial.run, fact.id)
    }
  }

  plain = study.of(by_hand)
  expect (plain.trials, plain.reasons, plain.neglect)
    == (analysis.trials, analysis.reasons, analysis.neglect)
}
