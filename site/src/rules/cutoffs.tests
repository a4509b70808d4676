import random
import ./guards {
  Span, danger, day_of, drawn_guard_with_cooldowns, drawn_guard_with_effects, guard_of, hunger,
  night,
}
import ./lanes
import ./project { Project }
import ./study { Study }

// Each cut-off action, with its test and the situation and tick as they're shown.
fn cuts(guard: Project) -> List<Text> {
  analysis = study.of(guard)
  analysis.cut_off.map(cut => {
    titles = [cut.action, cut.culprit, cut.sequence].map(at => analysis.titles[at]).join(" ")
    "{titles} at {cut.test} on {cut.sighting.situation + 1}:{cut.sighting.tick + 1}"
  })
}

const alarm = "? .>Defend ..a>=6 ..Fight:5,a=0 ..Ring:2 .Patrol:6"
const wolf: List<Span> = [danger(8, 3, 20)]

test "winning the fight cuts off the bell" {
  expect cuts(guard_of(alarm, wolf)) == ["Ring Fight Defend at 2 on 1:8"]
}

test "nothing is cut off if the test would have failed anyway" {
  expect cuts(guard_of(alarm, [danger(8, 3, 7)])) == []
}

test "an action that has run isn't reported, though it's cut off later" {
  guard = guard_of(alarm.replace("a=0", "a-2"), wolf)
  expect study.of(guard).trials[0].turns[1..5].map(turn => (turn.action, turn.start + 1, turn.end))
    == [(3, 3, 7), (4, 8, 9), (3, 10, 14), (5, 15, 20)]
  expect cuts(guard) == []
}

test "the earliest tick of the first situation that has one is reported" {
  var guard = guard_of(alarm, [danger(8, 3, 7)])
  guard.situations += [day_of([danger(8, 11, 20), danger(8, 25, 35)]), day_of(wolf)]
  expect cuts(guard) == ["Ring Fight Defend at 2 on 2:16"]
}

test "the two actions may be deep inside the sequence, and the outermost test is blamed" {
  expect cuts(guard_of("? .>Defend ..a>=6 ..? ...Fight:5,a=0 ..> ...Ring:2 .Patrol:6", wolf))
    == ["Ring Fight Defend at 2 on 1:8"]
  expect cuts(guard_of("? .>Outer ..a>=1 ..>Inner ...a>=6 ...Fight:5,a=0 ...Ring:2", wolf))
    == ["Ring Fight Outer at 2 on 1:8"]
}

test "only a test that's wired straight to a sequence around both counts, once it has passed" {
  sketch = each(
    "? .>Defend ..? ...a>=6 ..Fight:5,a=0 ..Ring:2 .Patrol:6",
    "? .>Defend ..> ...a>=6 ..Fight:5,a=0 ..Ring:2 .Patrol:6",
    "? .>Outer ..>Inner ...a>=6 ...Fight:5,a=0 ...d<1 ..Ring:2 .Patrol:6",
    "? .>Defend ..a>=6 ..Fight:5,a=6 ..a>=7 ..Ring:2 .Patrol:6",
  )
  analysis = study.of(guard_of(sketch, wolf))
  expect analysis.untried.map(at => analysis.titles[at]) == ["Ring"]
  expect analysis.cut_off == []
}

test "nothing is cut off on a tick that a higher priority takes, with the effects or without" {
  sketch = "? .>Snack ..b>=4 ..Eat:1 .>Defend ..a>=6 ..Fight:5,a=0 ..Ring:2 .Patrol:6"
  expect cuts(guard_of(sketch, wolf + [hunger(5, 8, 8)])) == []
  expect cuts(guard_of(sketch.replace("a=0", "a=0,b=0"), wolf + [hunger(1, 1, 7), hunger(4, 8, 8)]))
    == []
  expect cuts(guard_of(sketch.replace("a=0", "a=0,b=5"), wolf)) == []
}

// A first step that takes no time, unless it's night and he isn't hungry.
const torch = "..? ...> ....d>=1 ....b<1 ....Light:1 ...c<1"

test "an earlier step is cut off too, but only if the test would still have held" {
  sketch = "? .>Defend {torch} ..a>=6 ..Fight:5,a=0,b=1 ..Ring:2 .Patrol:6"
  expect cuts(guard_of(sketch, wolf + [night(8, 8)])) == ["Light Fight Defend at 8 on 1:8"]
  expect cuts(guard_of(sketch, [danger(8, 3, 7), night(8, 8)])) == []
}

test "a sequence that has just finished isn't under way" {
  sketch = "? .>Defend {torch} ..a>=6 ..Fight:5,a=0,b=1 .Patrol:6"
  analysis = study.of(guard_of(sketch, wolf + [night(8, 8)]))
  expect analysis.untried == [6] and analysis.cut_off == []
}

// Paints a day's levels by hand up to the tick `now`, but leaves the last effects out of that one.
fn replayed_without_effects(guard: Project, day: Size, played: Run, now: Size) -> Tick {
  var by_hand = copy guard
  for at in 0..by_hand.outline.rows.size { by_hand.outline.rows[at].effects = [] }
  for fact in guard.facts {
    painted = guard.situations[day].track(fact.id)
    var track = lanes.given(played, fact.id)
    track[now] = (track[now - 1] + painted[now] - painted[now - 1]).clamp(0, fact.highest())
    by_hand.situations[day].tracks[fact.id] = track
  }

  painting = by_hand.situations[day].worlds()
  run.play(by_hand.outline.tree(), guard.facts, painting[..now + 1]).ticks[now]
}

// Goes up from each action that finishes, and down to the tests of each sequence on the way.
fn cuts_by_experiment(guard: Project, analysis: Study) -> List<CutOff> {
  tree = analysis.tree
  var found = List<CutOff>()
  for day, trial in analysis.trials {
    for turn in trial.turns {
      if turn.ending != :finished or turn.end == trial.run.ticks.size { continue }
      (last, tick) = (trial.run.ticks[turn.end - 1], trial.run.ticks[turn.end])
      var step = turn.action
      while tree.parent(step) is some(sequence) {
        earlier = tree.children(sequence).filter(child => child < step)
        step = sequence
        if tree.kind(sequence) is not :sequence(_) or last.statuses[sequence] == :finished {
          continue
        }

        test = earlier.first_where(child => tick.statuses[child] == :failed) else continue
        condition = tree.kind(test).condition() else continue
        spared = replayed_without_effects(guard, day, trial.run, turn.end)
        action = spared.action else continue
        if not spared.statuses[sequence].is_busy() or not condition.holds(spared.world) { continue }
        if found.any(cut => cut.action == action) { continue }
        found.push(CutOff {
          action,
          culprit: turn.action,
          sequence,
          test,
          sighting: Sighting { situation: day, tick: turn.end },
        })
      }
    }
  }

  found
}

test "the cut-off actions are those that run once the last effects are really left out" {
  has_cooldowns = each(false, true)
  var dice = random.new(1), seen = 0
  for _ in 0..800 {
    guard = if has_cooldowns {
      drawn_guard_with_cooldowns(edit dice)
    } else {
      drawn_guard_with_effects(edit dice)
    }

    analysis = study.of(guard)
    expected = cuts_by_experiment(guard, analysis)
    expect analysis.cut_off == expected.filter(cut => analysis.neglect.unexplained.has(cut.action))

    // Few of them would be untried, so the rest are compared too.
    runs = analysis.trials.map(trial => trial.run)
    all: List<Size> = List.filled_by(analysis.tree.count(), at => at)
    expect find(guard, analysis.tree, runs, all) == expected
    seen += expected.size
  }

  // The comparison says little unless the guards have plenty of them.
  expect seen >= 80
}
