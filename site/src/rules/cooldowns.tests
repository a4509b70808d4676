import ./examples { Example }
import ./findings
import ./guards { Span, danger, day_of, guard_of, hunger, levels_of, trader, turns_of }
import ./project { Project }
import ./study

const welcome = ".>Welcome:10 ..c>=1 ..Greet:3"
const all_day: List<Span> = [trader(1, 40)]

fn problems(guard: Project) -> List<Text> {
  cards = findings.of(guard, study.of(guard)).filter(card => card.topic.is_problem)
  cards.map(card => "{card.topic.label}: {card.subject}")
}

test "with a cooldown he patrols between greetings, and each situation starts afresh" {
  expect problems(guard_of("? .>Welcome ..c>=1 ..Greet:3 .Patrol:6", all_day))
    == ["Crowded out: Patrol"]

  var guard = guard_of("? {welcome} .Patrol:6", all_day)
  guard.situations.push(guard.situations[0])
  analysis = study.of(guard)
  expect turns_of(analysis, "Greet") == [(1, 3), (14, 16), (27, 29), (40, 40)]
  expect turns_of(analysis, "Patrol") == [(4, 9), (10, 13), (17, 22), (23, 26), (30, 35), (36, 39)]
  expect analysis.trials[1] == analysis.trials[0] and problems(guard) == []
}

test "a cooldown that outlasts one situation doesn't reach the next" {
  var guard = guard_of("? {welcome} .Patrol:6", [trader(38, 40)])
  guard.situations.push(day_of(all_day))
  expect turns_of(study.of(guard), "Greet", situation: 1)[0] == (1, 3)
}

test "the mended guard greets the trader once, and eats while he's still there" {
  var guard = Example.mended.project()
  before = study.of(guard)
  guard.outline.rows[before.titles.find("Welcome") else panic("he has one")].cooldown = 10
  after = study.of(guard)
  expect turns_of(after, "Greet trader", situation: 1) == [(13, 15)]
  expect turns_of(after, "Eat an apple", situation: 1).has((16, 17))
  expect levels_of(after, "Trader here", situation: 1)[15..19] == [1, 1, 1, 0]
  expect after.trials[0] == before.trials[0] and after.trials[2] == before.trials[2]
  expect problems(guard) == []
}

test "an interrupted greeting starts no cooldown" {
  guard = guard_of("? .>Defend ..a>=6 ..Fight:1 {welcome} .Patrol:6", all_day + [danger(6, 3, 3)])
  expect turns_of(study.of(guard), "Greet")[..3] == [(1, 2), (4, 6), (17, 19)]
}

test "a greeting that its own test cuts short starts no cooldown" {
  guard = guard_of("? {welcome} .Patrol:6", [trader(1, 2), trader(7, 40)])
  expect turns_of(study.of(guard), "Greet")[..3] == [(1, 2), (7, 9), (20, 22)]
}

test "a cooldown counts on while a higher priority runs" {
  sketch = "? .>Defend ..a>=6 ..Fight:5 .>Welcome:6 ..c>=1 ..Greet:3 .Patrol:6"
  analysis = study.of(guard_of(sketch, all_day + [danger(6, 4, 8)]))
  expect turns_of(analysis, "Greet")[..2] == [(1, 3), (10, 12)]
  expect turns_of(analysis, "Fight") == [(4, 8)] and turns_of(analysis, "Patrol")[0] == (9, 9)
}

test "a sequence that ends with a test cools down from the tick after that passes" {
  analysis = study.of(guard_of("? {welcome} ..d<1 .Patrol:6", all_day))
  expect turns_of(analysis, "Greet")[..2] == [(1, 3), (15, 17)]
  expect turns_of(analysis, "Patrol")[..2] == [(5, 10), (11, 14)]
  fourth = analysis.trials[0].run.ticks[3]
  expect fourth.action is none and fourth.statuses[1] == :concluded
}

test "a short cooldown dithers with the branch below it, by the usual rule" {
  expect problems(guard_of("? .>Welcome:3 ..c>=1 ..Greet:3 .Patrol:6", all_day))
    == ["Dithering: Greet ⇄ Patrol"]
  expect problems(guard_of("? .>Welcome:4 ..c>=1 ..Greet:3 .Patrol:6", all_day)) == []
}

test "effects apply as the cooldown starts" {
  analysis = study.of(guard_of("? .>Snack:6 ..b>=4 ..Eat:2,b-3 .Patrol:6", [hunger(8, 1, 40)]))
  expect turns_of(analysis, "Eat") == [(1, 2), (9, 10)]
  expect levels_of(analysis, "Hunger")
    == List.filled_by(40, now => if now < 2 { 8 } else if now < 10 { 5 } else { 2 })
}
