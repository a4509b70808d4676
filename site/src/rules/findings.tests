import random
import ./examples { Example }
import ./guards {
  Span, danger, defend, drawn_guard, guard_of, hunger, names_in, night, peace, raid, trader,
}
import ./lanes

fn report(project: Project) -> List<Text> {
  analysis = study.of(project)
  of(project, analysis).map(it => {
    offer = it.repair.map(repair => " [{words.repair(analysis, repair)}]") else ""
    "{it.topic.label}: {it.subject}. {it.detail}{offer}"
  })
}

test "taking each repair that's offered leaves the guard with no findings" {
  var guard = Example.guard.project()
  for _ in 0..4 {
    repair = of(guard, study.of(guard))[0].repair else panic("no repair was offered")
    guard.outline = repair.applied_to(guard.outline)
  }

  expect report(guard) == []
}

test "the guard with effects has no findings, and every effect changes something on his first day" {
  var guard = Example.effects.project()
  expect report(guard) == []
  analysis = study.of(guard)
  shifts = guard.facts.flat_map(fact => lanes.shifts(analysis.tree, analysis.trials[0].run, fact))
  expect Set.of(shifts.map(shift => analysis.titles[shift.action])).size == 4

  guard.outline.rows[1].kind = :sequence(false)
  expect of(guard, study.of(guard)).map(it => (it.topic, it.subject))
    == [(:cut_off, "Ring the bell")]
}

test "a move that would only hide the other branch isn't offered" {
  expect report(guard_of("? .Walk:1 .Eat:1 .Nap:1", [])) == [
    "Unreachable: Eat and Nap. “Walk” comes first and can't fail, so nothing below it is ever tried.",
  ]
}

test "branches that cover every case are both named" {
  sketch = "? .>Low ..a<5 ..Nap:1 .>High ..a>=5 ..Run:1 .>Top ..a>=9 ..Hide:1"
  expect report(guard_of(sketch, [danger(5, 1, 5)])) == [
    "Unreachable: Top. “Low” and “High” come first, and can't both fail on the same tick. [Move “Top” above “Low”]",
  ]
}

test "one branch that covers every case by itself can't fail" {
  sketch = "? .?Any ..> ...a<5 ...Nap:1 ..> ...a>=5 ...Run:1 .Hide:1"
  expect report(guard_of(sketch, [danger(5, 1, 5)]))
    == ["Unreachable: Hide. “Any” comes first and can't fail, so nothing below it is ever tried."]
}

test "committing isn't offered where it wouldn't stop the dithering" {
  alarms = [2, 4, 11, 13].map(tick => danger(1, tick, tick))
  expect report(guard_of("? .> ..a>=1 ..Fight:1 .Walk:9", alarms))
    == ["Dithering: Fight ⇄ Walk. They swap 4 times on ticks 2–5 of “Day”. It happens 1 more time."]
}

test "idle ticks and untried actions are noted" {
  expect report(guard_of("> .a>=1 .Eat:5 .Nap:1", [danger(1, 1, 3)])) == [
    "Idle: Day. No action runs on 37 ticks, so the creature just stands there.",
    "Untried: Nap. None of your situations gets this far.",
  ]
}

fn welcome_loses(ticks: Int, rivals: Str) -> Text {
  "Crowded out: Welcome. It's ready on {ticks} ticks, and always loses to {rivals}. Another situation might let it run."
}

test "a rival outside a branch's group crowds it out, and no move is offered" {
  expect report(guard_of("? {defend} {peace}", raid)) == [welcome_loses(6, "“Defend”")]
}

test "rivals at every level are counted, and the move stays inside the group" {
  expect report(guard_of("? {defend} {peace}", raid + [trader(31, 32)]))
    == [welcome_loses(8, "“Defend” and “Snack”") + " [Move “Welcome” above “Snack”]"]
}

test "a branch is only crowded out while the sequence around it would get that far" {
  sketch = "? {defend} .>Daytime ..d<1 .{peace.replace(" ", " .")}"
  expect report(guard_of(sketch, raid)) == [welcome_loses(6, "“Defend”")]
  expect report(guard_of(sketch, raid + [night(11, 20)]))
    == ["Untried: Greet. None of your situations gets this far."]
}

test "a crowded branch's card names every rival, however many there are" {
  count = each(2..=9)
  var sketch = "?", spans = List<Span>(), rivals = List<Text>()
  for rank in 1..=count {
    sketch.add(" .>{rank} ..a>={10 - rank} ..Fight:9")
    spans.push(danger(10 - rank, count + 1 - rank, count + 1 - rank))
    rivals.push("“{rank}”")
  }

  expect report(guard_of("{sketch} {peace}", spans + [trader(1, count), hunger(5, 31, 34)]))
    == [welcome_loses(count, "{rivals[..count - 1].join(", ")} and {rivals[count - 1]}")]
}

test "a short patrol doesn't hide dithering" {
  expect report(guard_of("? {defend} .Patrol:{each(1, 6)}", [danger(6, 3, 4), danger(6, 7, 8)]))
    == [
      "Dithering: Fight ⇄ Patrol. They swap 4 times on ticks 3–9 of “Day”. [Make “Defend” commit]",
    ]
  expect report(guard_of("? {defend} .Patrol:2", [danger(6, 4, 6), danger(6, 10, 12)])) == [
    "Dithering: Fight ⇄ Patrol. They swap 4 times on ticks 4–13 of “Day”. [Make “Defend” commit]",
  ]
}

test "a patrol that starts again doesn't end a spell" {
  expect report(guard_of("? {defend} .Patrol:1", [2, 4, 7, 9].map(tick => danger(6, tick, tick))))
    == [
      "Dithering: Fight ⇄ Patrol. They swap 8 times on ticks 2–10 of “Day”. [Make “Defend” commit]",
    ]
}

test "short actions that switch four ticks apart aren't dithering" {
  sketch = "? .>Defend ..a>=6 ..Fight:1 .Patrol:1"
  expect report(guard_of(sketch, [danger(6, 5, 8), danger(6, 13, 16)])) == []
}

test "committing isn't offered if a short action would go on dithering" {
  sketch = "? .>Defend ..a>=6 ..Fight:2 .Patrol:1"
  expect report(guard_of(sketch, [danger(6, 3, 3), danger(6, 7, 7)]))
    == ["Dithering: Fight ⇄ Patrol. They swap 4 times on ticks 3–8 of “Day”."]
}

// The danger is 6 for `length` ticks from each of these.
fn flickers(starts: [Size], length: Size) -> List<Span> {
  starts.map(first => danger(6, first, first + length - 1))
}

test "a branch of two steps dithers, and its card names the branches" {
  sketch = "? .>Defend ..a>=6 ..Draw:1 ..Fight:5 .Patrol:6"
  var guard = guard_of(sketch, flickers([3, 7, 11, 15], 2))
  expect report(guard) == [
    "Dithering: Defend ⇄ Patrol. They swap 8 times on ticks 3–17 of “Day”. [Make “Defend” commit]",
  ]
  guard.outline = Repair.commit(1).applied_to(guard.outline)
  expect report(guard) == []
  expect report(guard_of(sketch, flickers([5, 13], 4))) == []
}

test "the lower branch may be the one with two steps" {
  flickering = flickers(List.filled_by(10, at => 3 + 4 * at), 2)
  expect report(guard_of("? {defend} .>Rounds ..Sheathe:1 ..Patrol:6", flickering)) == [
    "Dithering: Defend ⇄ Rounds. They swap 19 times on ticks 3–39 of “Day”. [Make “Defend” commit]",
  ]
}

// The fight only starts in the longer alarms, so one spell has two actions and the other has three.
test "two branches have one card, which goes by their first spell" {
  sketch = "? .>Defend ..a>=6 ..Draw:1 ..Fight:5 .Patrol:6"
  expect report(guard_of(sketch, flickers([3, 5], 1) + flickers([23, 27], 2))) == [
    "Dithering: Draw ⇄ Patrol. They swap 4 times on ticks 3–6 of “Day”. It happens 1 more time. [Make “Defend” commit]",
  ]
  expect report(guard_of(sketch, flickers([3, 7], 2) + flickers([23, 25], 1))) == [
    "Dithering: Defend ⇄ Patrol. They swap 4 times on ticks 3–9 of “Day”. It happens 1 more time. [Make “Defend” commit]",
  ]
}

test "a cycle of three branches isn't dithering" {
  pangs = [2, 5, 8, 11].map(tick => hunger(5, tick, tick))
  sketch = "? {defend} .>Snack ..b>=4 ..Eat:2 .Patrol:6"
  expect report(guard_of(sketch, pangs + flickers([3, 6, 9, 12], 1))) == []
}

const chores = "? .>Chores ..a<6 ..Chop:2 ..Stack:2"

test "a stumble or two don't make a day of chores dithering" {
  expect report(guard_of(chores, flickers([20], 1)))
    == ["Idle: Day. No action runs on 1 tick, so the creature just stands there."]
  expect report(guard_of(chores, flickers([20, 32], 1)))
    == ["Idle: Day. No action runs on 2 ticks, so the creature just stands there."]
}

test "a step that's cut short twice running dithers" {
  expect report(guard_of(chores, flickers([4, 8], 1))) == [
    "Dithering: Chop ⇄ Stack. They swap 19 times on ticks 3–39 of “Day”. [Make “Chores” commit]",
    "Idle: Day. No action runs on 2 ticks, so the creature just stands there.",
  ]
}

test "tests that contradict each other are blamed, and no move is offered" {
  expect report(guard_of("? .>Odd ..a>=5 ..a<5 ..Eat:1 .Walk:1", []))
    == ["Unreachable: Eat. The tests that open “Odd” can't all pass at once."]
}

test "an effect can give a crowded branch its turn" {
  expect report(guard_of("? .>Snack ..b>=4 ..Eat:2 .Patrol:6", [hunger(8, 1, 40)])) == [
    "Crowded out: Patrol. It's ready on 40 ticks, and always loses to “Snack”. Another situation might let it run.",
  ]
  expect report(guard_of("? .>Snack ..b>=4 ..Eat:2,b-3 .Patrol:6", [hunger(8, 1, 40)])) == []
}

test "a move is judged with the effects that the moved branch would cause" {
  spans = [hunger(5, 5, 10), trader(5, 10)]
  before = guard_of("? .>Snack ..b>=4 ..Eat:2 .>Welcome ..c>=1 ..Greet:3 .Patrol:6", spans)
  var guard = guard_of("? .>Snack ..b>=4 ..Eat:2 .>Welcome ..c>=1 ..Greet:3,c=0 .Patrol:6", spans)
  expect report(before) == [welcome_loses(6, "“Snack”")]
  expect study.of(guard).trials == study.of(before).trials
  expect report(guard) == [welcome_loses(6, "“Snack”") + " [Move “Welcome” above “Snack”]"]

  guard.outline = Repair.move(4, 1).applied_to(guard.outline)
  analysis = study.of(guard)
  expect analysis.trials[0].turns[1..3].map(turn => words.turn(analysis.titles[turn.action], turn))
    == ["Greet, ticks 5–7, finished", "Eat, ticks 8–9, finished"]
  expect report(guard) == []
}

const alarm = "? .>Defend ..a>=6 ..Fight:5,a=0 ..Ring:2"

test "a cut-off action is a problem, and the steps after it stay untried" {
  expect report(guard_of("{alarm} ..Cheer:1 .Patrol:6", [danger(8, 3, 20)])) == [
    "Cut off: Ring. “Fight” makes “Danger ≥ 6?” fail on tick 8 of “Day”, so “Defend” never gets this far. [Make “Defend” commit]",
    "Untried: Cheer. None of your situations gets this far.",
  ]
}

test "an action is only untried if its test would have failed anyway, and has no card once it has run" {
  expect report(guard_of("{alarm} .Patrol:6", [danger(8, 3, 7)]))
    == ["Untried: Ring. None of your situations gets this far."]
  expect report(guard_of("{alarm.replace("a=0", "a-2")} .Patrol:6", [danger(8, 3, 20)])) == []
}

test "a card's words name the boxes that the proofs are about" (seed: u32) {
  var dice = random.new(seed)
  guard = drawn_guard(edit dice)
  analysis = study.of(guard)
  for card in of(guard, analysis) {
    if card.topic is not :unreachable | :crowded { continue }
    expect card.subject.starts_with(analysis.titles[card.node])
    group = analysis.tree.parent(card.node) else panic("the root is never hidden")
    named: List<Size> = match analysis.reasons[card.node] {
      some(:behind(rival)) => [rival]
      some(:covered(first, second)) => [min(first, second), max(first, second)]
      some(:shadowed(rival)) => [group, rival]
      some(:contradicted) => [group]
      some(:inside) => panic("what's inside an unreachable box has no card")
      none => {
        found = analysis.neglect.crowded.first_where(it => it.branch == card.node)
          else panic("it's crowded out")
        expect card.detail.starts_with("It's ready on {found.ticks_ready} tick")
        found.rivals
      }
    }

    expect names_in(card.detail) == named.map(at => analysis.titles[at])
  }
}
