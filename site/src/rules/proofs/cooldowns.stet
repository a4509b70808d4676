// What holds of the cooldowns over a whole run.
part of cooldowns

// A cooldown lasts exactly its number of ticks, and only a success starts one. So a run starts with
// none, and a box that has no cooldown never cools down.
pub proof fn a_cooldown_follows_a_success(
  tree: Tree,
  facts: List<Fact>,
  painting: List<World>,
  now: Size,
  at: Size,
) {
  require now < painting.size and at < tree.count()
  claim if run.play(tree, facts, painting) returns played {
    counts_from_its_success(tree, played.ticks, now, at)
  }

  if run.play(tree, facts, painting) returns played {
    the_count_is_true(tree, played.ticks, now, at)
  }
}

// Nothing inside a sequence is tried or runs while it's cooling down.
pub proof fn nothing_runs_in_a_cooldown(
  tree: Tree,
  facts: List<Fact>,
  painting: List<World>,
  now: Size,
  sequence: Size,
  at: Size,
) {
  require now < painting.size and sequence < at < tree.count() and tree.encloses(sequence, at)
  claim if run.play(tree, facts, painting) returns played {
    tick = played.ticks[now]
    if is_resting(tree, played.ticks, now, sequence) {
      tick.statuses[at] == :skipped and tick.action != at
    }
  }

  if run.play(tree, facts, painting) returns played {
    the_count_is_true(tree, played.ticks, now, sequence)
    all_inside_is_skipped(
      tree,
      start_of(tree, played.ticks, now),
      played.ticks[now].statuses,
      sequence,
      at,
    )
  }
}

// A sequence that's tried fails with no child to blame on just the ticks of its cooldown.
pub proof fn only_a_cooldown_fails_at_once(
  tree: Tree,
  facts: List<Fact>,
  painting: List<World>,
  now: Size,
  sequence: Size,
) {
  require now < painting.size and sequence < tree.count() and tree.kind(sequence) is :sequence(_)
  claim if run.play(tree, facts, painting) returns played {
    statuses = played.ticks[now].statuses
    if statuses[sequence].was_asked() {
      fails_at_once(tree, statuses, sequence) == is_resting(tree, played.ticks, now, sequence)
    }
  }

  if run.play(tree, facts, painting) returns played {
    the_count_is_true(tree, played.ticks, now, sequence)
    prove is_lawful_tick(tree, start_of(tree, played.ticks, now), played.ticks[now])
    count = played.ticks[now].cooling[sequence]
    prove count == 0 or rests_after(tree, played.ticks, now - count, now, sequence)
  }
}

spec fn fails_at_once(tree: Tree, statuses: [Status], sequence: Size) -> Bool {
  statuses.get(sequence) == :failed
    and every at in 0..tree.count() { tree.parent(at) != sequence or statuses.get(at) == :skipped }
}

// The count that an explanation gives is the number of ticks since the success.
spec fn counts_from_its_success(tree: Tree, ticks: [Tick], now: Size, at: Size) -> Bool {
  require now < ticks.size and at < tree.count()

  count = ticks[now].cooling.get(at) else return false
  0 <= count <= now and every then in 0..now {
    (count == now - then) == rests_after(tree, ticks, then, now, at)
  }
}

spec fn is_resting(tree: Tree, ticks: [Tick], now: Size, at: Size) -> Bool {
  require now < ticks.size and at < tree.count()

  any then in 0..now { rests_after(tree, ticks, then, now, at) }
}

// Whether the tick `now` is within the cooldown that a success on the tick `then` calls for.
spec fn rests_after(tree: Tree, ticks: [Tick], then: Size, now: Size, at: Size) -> Bool {
  require then < now < ticks.size and at < tree.count()

  tree.nodes[at].cooldown is some(length)
    and now - then <= length
    and succeeds_by_acting(ticks, then, at)
}

// The node is tried and succeeds, and an action in it has run since it last began.
spec fn succeeds_by_acting(ticks: [Tick], now: Size, at: Size) -> Bool {
  require now < ticks.size

  status = status_on(ticks, now, at)
  status.was_asked() and status.is_success() and any acted in 0..=now {
    status_on(ticks, acted, at).is_busy()
      and every between in acted..now { status_on(ticks, between, at) == :running }
  }
}

proof fn the_count_is_true(tree: Tree, ticks: [Tick], now: Size, at: Size) {
  require follows_the_laws(tree, ticks) and now < ticks.size and at < tree.count()
  claim counts_from_its_success(tree, ticks, now, at)
  decreases now

  if now == 0 or tree.nodes[at].cooldown is none { return }
  the_count_is_true(tree, ticks, now - 1, at)
  prove is_lawful_tick(tree, start_of(tree, ticks, now - 1), ticks[now - 1])

  // The laws go by a status, where the claim goes by what ran.
  prove succeeds_by_acting(ticks, now - 1, at)
    == (ticks[now - 1].statuses[at] is :finished | :concluded)
}

proof fn all_inside_is_skipped(tree: Tree, start: Start, now: [Status], top: Size, at: Size) {
  require laws.is_lawful(tree, start, now) and top < at < tree.count() and tree.encloses(top, at)
  claim if laws.is_cooling(tree, start, top) { now[at] == :skipped }
  decreases at

  if tree.parent(at) is some(group) and group != top {
    all_inside_is_skipped(tree, start, now, top, group)
  }
}

// A sequence with no action in it never cools down, whatever its setting.
pub proof fn only_what_can_act_cools_down(tree: Tree) {
  claim every ticks: List<Tick> {
    if follows_the_laws(tree, ticks) {
      every tick in ticks { cools_only_what_can(tree, tick) }
    }
  }

  prove every ticks: List<Tick> {
    if follows_the_laws(tree, ticks) {
      every now in 0..ticks.size { cools_only_what_can(tree, ticks[now]) }
    }
  } by {
    only_what_can_act_cools_until(tree, ticks, ticks.size)
  }
}

pub spec fn cools_only_what_can(tree: Tree, tick: Tick) -> Bool {
  every at in 0..tree.count() { tick.cooling.get(at) == 0 or can_cool_down(tree, at) }
}

proof fn only_what_can_act_cools_until(tree: Tree, ticks: [Tick], end: Size) {
  require follows_the_laws(tree, ticks) and end <= ticks.size
  claim every now in 0..end { cools_only_what_can(tree, ticks[now]) }
  decreases end

  if end == 0 { return }
  only_what_can_act_cools_until(tree, ticks, end - 1)
  if end == 1 { return }
  prove every at in 0..tree.count() {
    if ticks[end - 2].statuses[at] is :finished | :concluded { holds_an_action(tree, at) }
  } by {
    what_took_time_holds_an_action(tree, ticks, end - 2, at)
  }
}

proof fn what_took_time_holds_an_action(tree: Tree, ticks: [Tick], now: Size, at: Size) {
  require follows_the_laws(tree, ticks) and now < ticks.size and at < tree.count()
  claim if ticks[now].statuses[at] is :finished | :concluded { holds_an_action(tree, at) }

  laws.busy_nodes_hold_an_action(tree, start_of(tree, ticks, now), ticks[now].statuses, at)

  // A group that has concluded was busy on the tick before.
  if now > 0 {
    laws.busy_nodes_hold_an_action(
      tree,
      start_of(tree, ticks, now - 1),
      ticks[now - 1].statuses,
      at,
    )
  }
}
