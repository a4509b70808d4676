// Guards and days that the tests of the report and of the page share.
import random { Rng }
import ./conditions { FactId, Level }
import ./effects { Effect, Verb }
import ./examples { Example }
import ./lanes
import ./project { Fact, Project, Situation }
import ./rewire
import ./sketches { drawn_outline, gauges, outline_of, with_cooldowns }
import ./study { Study }

// Every test's guard has the same facts as the page's examples.
const facts = Example.blank.project().facts

pub fn fact_named(name: Str) -> Fact {
  facts.first_where(fact => fact.name == name) else panic("the guard has no such fact")
}

// A fact's level from one tick to another, both included, and counted from 1 as on the page.
pub data Span { fact: FactId, level: Level, first: Size, last: Size }

pub fn danger(level: Level, first: Size, last: Size) -> Span {
  Span { fact: fact_named("Danger").id, level, first, last }
}

pub fn hunger(level: Level, first: Size, last: Size) -> Span {
  Span { fact: fact_named("Hunger").id, level, first, last }
}

pub fn trader(first: Size, last: Size) -> Span {
  Span { fact: fact_named("Trader here").id, level: 1, first, last }
}

pub fn night(first: Size, last: Size) -> Span {
  Span { fact: fact_named("Night").id, level: 1, first, last }
}

pub const defend = ".>Defend ..a>=6 ..Fight:5"
pub const peace = ".?Peace ..>Snack ...b>=4 ...Eat:2 ..>Welcome ...c>=1 ...Greet:3 ..Patrol:6"
pub const raid: List<Span> = [danger(8, 11, 20), trader(13, 18), hunger(5, 31, 34)]

// A greeting sends the trader away, and is hungry work.
pub fn greeter() -> Project {
  guard_of("? .>Welcome ..c>=1 ..Greet:3,c=0,b+2 .Patrol:6", [trader(3, 12), trader(20, 40)])
}

pub fn guard_of(sketch: Str, spans: [Span]) -> Project {
  Project { outline: outline_of(sketch), facts, situations: [day_of(spans)] }
}

pub fn day_of(spans: [Span]) -> Situation {
  var day = Situation { name: "Day" }
  for span in spans {
    var track = day.track(span.fact)
    for tick in span.first..=span.last { track[tick - 1] = span.level }
    day.tracks[span.fact] = track
  }

  day
}

// A drawn tree, and two days on which so little happens that some of its branches never get a turn.
pub fn drawn_guard(edit dice: Rng) -> Project {
  var situations = List<Situation>()
  for _ in 0..2 {
    var spans = List<Span>()
    for _ in 0..dice.between(1, 6) {
      first = dice.between(1, 12)
      spans.push(Span {
        fact: gauges[dice.below(3)].id,
        level: dice.between(1, 2),
        first,
        last: first + dice.below(4),
      })
    }

    situations.push(day_of(spans))
  }

  var outline = drawn_outline(edit dice)
  for at in 0..outline.rows.size { outline.rows[at].name = "Box {at}" }

  Project { outline, facts: gauges[..3], situations }
}

// The same with effects, which are mostly small, as the levels that it tests are. It has a flag
// too, and longer days.
pub fn drawn_guard_with_effects(edit dice: Rng) -> Project {
  var guard = drawn_guard(edit dice)
  guard.facts.push(fact_named("Night"))
  for day in 0..guard.situations.size {
    for fact in copy guard.facts {
      var track = guard.situations[day].track(fact.id)
      for now in 15..track.size {
        track[now] = if dice.chance(0.2) { dice.between(0, fact.highest()) } else { track[now - 1] }
      }

      guard.situations[day].tracks[fact.id] = track
    }
  }

  // A drawn sequence seldom has two actions, and it takes two for one to cut the other off.
  for row in copy guard.outline.rows {
    if row.kind.takes_time() and dice.chance(0.4) {
      guard.outline = rewire.duplicate(guard.outline, row.id) else panic("a drawn tree leaves room")
    }
  }

  for at, row in copy guard.outline.rows {
    if not row.kind.takes_time() { continue }
    var changed = copy guard.facts
    dice.shuffle(edit changed)
    guard.outline.rows[at].effects = changed[..dice.below(4)].map(it => drawn_effect(edit dice, it))
  }

  guard
}

pub fn drawn_guard_with_cooldowns(edit dice: Rng) -> Project {
  guard = drawn_guard_with_effects(edit dice)
  Project { ..guard, outline: with_cooldowns(edit dice, guard.outline) }
}

fn drawn_effect(edit dice: Rng, fact: Fact) -> Effect {
  if fact.scale == :flag {
    return Effect { fact: fact.id, verb: :set, amount: dice.below(2) }
  }

  verb = Verb.all[dice.below(3)]
  most = if dice.chance(0.2) { 10 } else { 2 }
  Effect { fact: fact.id, verb, amount: dice.between(if verb == :set { 0 } else { 1 }, most) }
}

// The level that the tree was given on each tick.
pub fn levels_of(analysis: Study, fact: Str, situation: Size = 0) -> List<Level> {
  lanes.given(analysis.trials[situation].run, fact_named(fact).id)
}

// The first and last ticks of each of an action's turns.
pub fn turns_of(analysis: Study, title: Str, situation: Size = 0) -> List<(Size, Size)> {
  taken = analysis.trials[situation].turns.filter(turn => analysis.titles[turn.action] == title)
  taken.map(turn => (turn.start + 1, turn.end))
}

// The names that a sentence has in quotes.
pub fn names_in(sentence: Str) -> List<Text> {
  sentence.split_text("“").list()[1..].map(rest => "{rest.cut_text("”").0}")
}
