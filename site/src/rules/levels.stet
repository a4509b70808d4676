// How the facts go on from one tick to the next, by the effects of an action and by their painting.
import ./conditions { FactId, Level, World }
import ./effects { Effect }
import ./project { Fact, Project, Situation, have_their_own_ids, timeline_ticks }
import ./run { Run }
import ./tick { Tick, effects_due }
import ./tree { Tree }

// The levels on the tick `now`. `last` has those of the tick before, and `effects` are those of the
// action that finished on it.
pub fn next(facts: [Fact], painting: [World], now: Size, last: World, effects: [Effect]) -> World {
  require 0 < now < painting.size
  claim if have_their_own_ids(facts) { take_two_steps(facts, painting, now, last, effects, result) }

  var world = World {}
  for fact in facts {
    drift = painting[now].level(fact.id) - painting[now - 1].level(fact.id)
    moved = affected(fact, last.level(fact.id), effects) + drift
    world.levels[fact.id] = moved.clamp(0, fact.highest())
  }

  world
}

// Where an action's effects leave a fact, before its painting moves it.
pub fn affected(fact: Fact, level: Level, effects: [Effect]) -> Level {
  claim result == after_effects(fact, level, effects)

  effect = effects.first_where(it => it.fact == fact.id) else return level
  match effect.verb {
    :raise => (level + effect.amount).clamp(0, fact.highest())
    :lower => (level - effect.amount).clamp(0, fact.highest())
    :set => effect.amount
  }
}

// The next two say what must never happen to a member's facts, whatever the rule for effects says.

// A fact starts on its painting, and only gets further from it on the tick after an action with an
// effect on it has finished. So an interrupted action changes nothing.
pub proof fn only_a_finish_takes_a_fact_from_its_painting(
  made: Project,
  tree: Tree,
  day: Situation,
  fact: Fact,
  now: Size,
) {
  require made.situations.has(day) and made.facts.has(fact) and now < timeline_ticks
  claim if run.play(tree, made.facts, day.worlds()) returns played {
    strays_only_by_an_effect(tree, day, played, fact.id, now)
  }

  project.facts_have_their_own_ids(made)
  project.painting_is_on_the_scale(made, day, fact)
}

// A fact that no effect changes is always as it was painted.
pub proof fn an_untouched_fact_is_as_painted(
  made: Project,
  tree: Tree,
  day: Situation,
  fact: Fact,
  now: Size,
) {
  require made.situations.has(day) and made.facts.has(fact) and now < timeline_ticks
  require every at in 0..tree.count() { not changes(tree, at, fact.id) }
  claim if run.play(tree, made.facts, day.worlds()) returns played {
    played.ticks[now].world.level(fact.id) == project.painted(day, fact.id, now)
  }

  decreases now

  only_a_finish_takes_a_fact_from_its_painting(made, tree, day, fact, now)
  if now > 0 {
    an_untouched_fact_is_as_painted(made, tree, day, fact, now - 1)
  }
}

// A run starts as it's painted, and goes on by the effects that are due and by its painting.
pub spec fn has_its_levels(
  tree: Tree,
  facts: [Fact],
  painting: [World],
  ticks: [Tick],
  now: Size,
) -> Bool {
  require now < ticks.size and now < painting.size

  if now == 0 { return identical(ticks[0].world, painting[0]) }
  last = ticks[now - 1]
  take_two_steps(facts, painting, now, last.world, effects_due(tree, last), ticks[now].world)
}

// Each fact takes the effects first, and then moves by as much as its painting does.
pub spec fn take_two_steps(
  facts: [Fact],
  painting: [World],
  now: Size,
  last: World,
  effects: [Effect],
  world: World,
) -> Bool {
  0 < now < painting.size and every fact in facts {
    world.level(fact.id) == stopped_at_the_ends(
      fact,
      after_effects(fact, last.level(fact.id), effects)
        + painting[now].level(fact.id)
        - painting[now - 1].level(fact.id),
    )
  }
}

// A box has at most one effect on a fact, and only sets a level that's on the fact's scale.
pub spec fn after_effects(fact: Fact, level: Int, effects: [Effect]) -> Int {
  effect = effects.first_where(it => it.fact == fact.id) else return level
  if effect.verb == :set { return effect.amount }
  stopped_at_the_ends(fact, level + effect.amount * if effect.verb == :raise { 1 } else { -1 })
}

spec fn stopped_at_the_ends(fact: Fact, level: Int) -> Int {
  top = if fact.scale == :gauge { 10 } else { 1 }
  if level < 0 { 0 } else if level > top { top } else { level }
}

spec fn strays_only_by_an_effect(
  tree: Tree,
  day: Situation,
  played: Run,
  fact: FactId,
  now: Size,
) -> Bool {
  require now < timeline_ticks == played.ticks.size

  if now == 0 { return distance(day, played, fact, 0) == 0 }
  distance(day, played, fact, now) <= distance(day, played, fact, now - 1)
    or any event in played.log {
      event.change == :finished and event.tick == now - 1 and changes(tree, event.action, fact)
    }
}

spec fn distance(day: Situation, played: Run, fact: FactId, now: Size) -> Int {
  require now < timeline_ticks == played.ticks.size

  (played.ticks[now].world.level(fact) - project.painted(day, fact, now)).abs()
}

pub spec fn changes(tree: Tree, action: Size, fact: FactId) -> Bool {
  action < tree.count() and any effect in tree.nodes[action].effects { effect.fact == fact }
}
