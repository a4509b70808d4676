// What must never happen to a member's facts, whatever the rule for effects says.
part of levels

// A fact starts on its painting, and only gets further from it on the tick after an action with an
// effect on it has finished. So an interrupted action changes nothing.
pub proof fn only_a_finish_takes_a_fact_from_its_painting(
  made: Project,
  tree: Tree,
  day: Situation,
  fact: Fact,
  now: Size,
) {
  require made.situations.has(day) and made.facts.has(fact) and now < timeline_ticks
  claim if run.play(tree, made.facts, day.worlds()) returns played {
    strays_only_by_an_effect(tree, day, played, fact.id, now)
  }

  project.facts_have_their_own_ids(made)
  project.painting_is_on_the_scale(made, day, fact)
}

// A fact that no effect changes is always as it was painted.
pub proof fn an_untouched_fact_is_as_painted(
  made: Project,
  tree: Tree,
  day: Situation,
  fact: Fact,
  now: Size,
) {
  require made.situations.has(day) and made.facts.has(fact) and now < timeline_ticks
  require every at in 0..tree.count() { not changes(tree, at, fact.id) }
  claim if run.play(tree, made.facts, day.worlds()) returns played {
    played.ticks[now].world.level(fact.id) == project.painted(day, fact.id, now)
  }

  decreases now

  only_a_finish_takes_a_fact_from_its_painting(made, tree, day, fact, now)
  if now > 0 {
    an_untouched_fact_is_as_painted(made, tree, day, fact, now - 1)
  }
}

spec fn strays_only_by_an_effect(
  tree: Tree,
  day: Situation,
  played: Run,
  fact: FactId,
  now: Size,
) -> Bool {
  require now < timeline_ticks == played.ticks.size

  if now == 0 { return distance(day, played, fact, 0) == 0 }
  distance(day, played, fact, now) <= distance(day, played, fact, now - 1)
    or any event in played.log {
      event.change == :finished and event.tick == now - 1 and changes(tree, event.action, fact)
    }
}

spec fn distance(day: Situation, played: Run, fact: FactId, now: Size) -> Int {
  require now < timeline_ticks == played.ticks.size

  (played.ticks[now].world.level(fact) - project.painted(day, fact, now)).abs()
}

pub spec fn changes(tree: Tree, action: Size, fact: FactId) -> Bool {
  action < tree.count() and any effect in tree.nodes[action].effects { effect.fact == fact }
}
