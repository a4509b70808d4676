// What an action does to the facts when it finishes.
import ./conditions { FactId, Level }

pub const max_effects = 3

pub table Verb | label: Str {
  raise        | "Raise by"
  lower        | "Lower by"
  set          | "Set to"
}

pub data Effect { fact: FactId, verb: Verb, amount: Level } where verb == :set or amount >= 1

pub fn Verb.least(self) -> Level {
  if self == :set { 0 } else { 1 }
}

pub fn Effect.with_verb(self, verb: Verb) -> Effect {
  Effect { fact: @fact, verb, amount: max(@amount, verb.least()) }
}

// One box's effects, each of which is on a different fact.
pub type Effects = List<Effect>
  where it.size <= max_effects and Set.of(it.map(effect => effect.fact)).size == it.size
