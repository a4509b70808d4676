// Why the count that's kept from tick to tick is true of the whole run.
part of cooldowns

proof fn the_count_is_true(tree: Tree, ticks: [Tick], now: Size, at: Size) {
  require follows_the_laws(tree, ticks) and now < ticks.size and at < tree.count()
  claim counts_from_its_success(tree, ticks, now, at)
  decreases now

  if now == 0 or tree.nodes[at].cooldown is none { return }
  the_count_is_true(tree, ticks, now - 1, at)
  prove is_lawful_tick(tree, start_of(tree, ticks, now - 1), ticks[now - 1])

  // The laws go by a status, where the claim goes by what ran.
  prove succeeds_by_acting(ticks, now - 1, at)
    == (ticks[now - 1].statuses[at] is :finished | :concluded)
}

proof fn all_inside_is_skipped(tree: Tree, start: Start, now: [Status], top: Size, at: Size) {
  require laws.is_lawful(tree, start, now) and top < at < tree.count() and tree.encloses(top, at)
  claim if laws.is_cooling(tree, start, top) { now[at] == :skipped }
  decreases at

  if tree.parent(at) is some(group) and group != top {
    all_inside_is_skipped(tree, start, now, top, group)
  }
}

// A sequence with no action in it never cools down, whatever its setting.
pub proof fn only_what_can_act_cools_down(tree: Tree) {
  claim every ticks: List<Tick> {
    if follows_the_laws(tree, ticks) {
      every tick in ticks { cools_only_what_can(tree, tick) }
    }
  }

  prove every ticks: List<Tick> {
    if follows_the_laws(tree, ticks) {
      every now in 0..ticks.size { cools_only_what_can(tree, ticks[now]) }
    }
  } by {
    only_what_can_act_cools_until(tree, ticks, ticks.size)
  }
}

pub spec fn cools_only_what_can(tree: Tree, tick: Tick) -> Bool {
  every at in 0..tree.count() { tick.cooling.get(at) == 0 or can_cool_down(tree, at) }
}

proof fn only_what_can_act_cools_until(tree: Tree, ticks: [Tick], end: Size) {
  require follows_the_laws(tree, ticks) and end <= ticks.size
  claim every now in 0..end { cools_only_what_can(tree, ticks[now]) }
  decreases end

  if end == 0 { return }
  only_what_can_act_cools_until(tree, ticks, end - 1)
  if end == 1 { return }
  prove every at in 0..tree.count() {
    if ticks[end - 2].statuses[at] is :finished | :concluded { holds_an_action(tree, at) }
  } by {
    what_took_time_holds_an_action(tree, ticks, end - 2, at)
  }
}

proof fn what_took_time_holds_an_action(tree: Tree, ticks: [Tick], now: Size, at: Size) {
  require follows_the_laws(tree, ticks) and now < ticks.size and at < tree.count()
  claim if ticks[now].statuses[at] is :finished | :concluded { holds_an_action(tree, at) }

  laws.busy_nodes_hold_an_action(tree, start_of(tree, ticks, now), ticks[now].statuses, at)

  // A group that has concluded was busy on the tick before.
  if now > 0 {
    laws.busy_nodes_hold_an_action(
      tree,
      start_of(tree, ticks, now - 1),
      ticks[now - 1].statuses,
      at,
    )
  }
}
