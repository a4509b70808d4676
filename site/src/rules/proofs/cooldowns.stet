// What holds of the cooldowns over a whole run.
part of cooldowns

// A sequence with no action in it never cools down, whatever its setting.
pub proof fn only_what_can_act_cools_down(tree: Tree) {
  claim every ticks: List<Tick> {
    if follows_the_laws(tree, ticks) {
      every tick in ticks { cools_only_what_can(tree, tick) }
    }
  }

  prove every ticks: List<Tick> {
    if follows_the_laws(tree, ticks) {
      every now in 0..ticks.size { cools_only_what_can(tree, ticks[now]) }
    }
  } by {
    only_what_can_act_cools_until(tree, ticks, ticks.size)
  }
}

pub spec fn cools_only_what_can(tree: Tree, tick: Tick) -> Bool {
  every at in 0..tree.count() { tick.cooling.get(at) == 0 or can_cool_down(tree, at) }
}

proof fn only_what_can_act_cools_until(tree: Tree, ticks: [Tick], end: Size) {
  require follows_the_laws(tree, ticks) and end <= ticks.size
  claim every now in 0..end { cools_only_what_can(tree, ticks[now]) }
  decreases end

  if end == 0 { return }
  only_what_can_act_cools_until(tree, ticks, end - 1)
  prove is_lawful_tick(tree, start_of(tree, ticks, end - 1), ticks[end - 1])
  if end == 1 { return }
  prove every at in 0..tree.count() {
    if ticks[end - 2].statuses[at] is :finished | :concluded { holds_an_action(tree, at) }
  } by {
    what_took_time_holds_an_action(tree, ticks, end - 2, at)
  }
}

proof fn what_took_time_holds_an_action(tree: Tree, ticks: [Tick], now: Size, at: Size) {
  require follows_the_laws(tree, ticks) and now < ticks.size and at < tree.count()
  claim if ticks[now].statuses[at] is :finished | :concluded { holds_an_action(tree, at) }

  prove is_lawful_tick(tree, start_of(tree, ticks, now), ticks[now])

  busy_nodes_hold_an_action(tree, start_of(tree, ticks, now), ticks[now].statuses, at)
  if now > 0 {
    busy_nodes_hold_an_action(tree, start_of(tree, ticks, now - 1), ticks[now - 1].statuses, at)
  }
}

proof fn busy_nodes_hold_an_action(tree: Tree, start: Start, now: [Status], at: Size) {
  require laws.is_lawful(tree, start, now) and at < tree.count()
  claim if now[at].is_busy() { holds_an_action(tree, at) }
  decreases tree.count() - at

  prove every child in 0..tree.count() {
    if tree.parent(child) == at and now[child].is_busy() { holds_an_action(tree, at) }
  } by {
    busy_nodes_hold_an_action(tree, start, now, child)
    prove every inner in 0..tree.count() {
      if tree.encloses(child, inner) { tree.encloses(at, inner) }
    } by {
      nests(tree, at, child, inner)
    }
  }
}
