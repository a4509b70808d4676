// How the facts go on from one tick to the next, by the effects of an action and by their painting.
import ./conditions { Level, World }
import ./effects { Effect }
import ./project { Fact }

// The levels on the tick `now`. `last` has those of the tick before, and `effects` are those of the
// action that finished on it.
pub fn next(facts: [Fact], painting: [World], now: Size, last: World, effects: [Effect]) -> World {
  require 0 < now < painting.size

  var world = World {}
  for fact in facts {
    drift = painting[now].level(fact.id) - painting[now - 1].level(fact.id)
    moved = affected(fact, last.level(fact.id), effects) + drift
    world.levels[fact.id] = moved.clamp(0, fact.highest())
  }

  world
}

// Where an action's effects leave a fact, before its painting moves it.
pub fn affected(fact: Fact, level: Level, effects: [Effect]) -> Level {
  effect = effects.first_where(it => it.fact == fact.id) else return level
  match effect.verb {
    :raise => min(level + effect.amount, fact.highest())
    :lower => max(level - effect.amount, 0)
    :set => effect.amount
  }
}
