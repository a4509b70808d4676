// Guards and days that the tests of the report and of the page share.
import ./conditions { FactId, Level }
import ./project { Fact, Project, Situation }
import ./sketches { outline_of }

// A sketch calls these a, b, c and d.
const facts: List<Fact> = [
  Fact { id: 0, name: "Danger", scale: :gauge },
  Fact { id: 1, name: "Hunger", scale: :gauge },
  Fact { id: 2, name: "Trader here", scale: :flag },
  Fact { id: 3, name: "Night", scale: :flag },
]

// A fact's level from one tick to another, both included, and counted from 1 as on the page.
pub data Span { fact: FactId, level: Level, first: Size, last: Size }

pub fn danger(level: Level, first: Size, last: Size) -> Span {
  Span { fact: 0, level, first, last }
}

pub fn hunger(level: Level, first: Size, last: Size) -> Span {
  Span { fact: 1, level, first, last }
}

pub fn trader(first: Size, last: Size) -> Span { Span { fact: 2, level: 1, first, last } }
pub fn night(first: Size, last: Size) -> Span { Span { fact: 3, level: 1, first, last } }

pub const defend = ".>Defend ..a>=6 ..Fight:5"
pub const peace = ".?Peace ..>Snack ...b>=4 ...Eat:2 ..>Welcome ...c>=1 ...Greet:3 ..Patrol:6"
pub const raid: List<Span> = [danger(8, 11, 20), trader(13, 18), hunger(5, 31, 34)]

pub fn guard_of(sketch: Str, spans: [Span]) -> Project {
  var day = Situation { name: "Day" }
  for span in spans {
    var track = day.track(span.fact)
    for tick in span.first..=span.last { track[tick - 1] = span.level }
    day.tracks[span.fact] = track
  }

  Project { outline: outline_of(sketch), facts, situations: [day] }
}
