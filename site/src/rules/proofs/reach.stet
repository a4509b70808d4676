// Why a sequence that's shut out on each tick is shut out for a whole run.
part of reach

// A sequence that commits can skip its tests once it's under way. But if it's never asked while
// they hold, it never gets under way. `body` is its first child that isn't a test.
proof fn sequence_never_opens(tree: Tree, sequence: Size, body: Size, at: Size) {
  require body <= at < tree.count()
    and tree.parent(at) == sequence
    and tree.kind(sequence) != :priority
  require has_only_tests(tree, sequence, body) and is_skipped_when_open(tree, sequence, body)
  claim is_never_reached(tree, at)

  prove every ticks: List<Tick> {
    if follows_the_laws(tree, ticks) {
      every now in 0..ticks.size { stays_shut(tree, sequence, body, ticks[now].statuses) }
    }
  } by {
    stays_shut_until(tree, sequence, body, ticks, ticks.size)
  }
}

proof fn stays_shut_until(tree: Tree, sequence: Size, body: Size, ticks: [Tick], end: Size) {
  require sequence < tree.count() and body <= tree.count() and tree.kind(sequence) is :sequence(_)
  require has_only_tests(tree, sequence, body) and is_skipped_when_open(tree, sequence, body)
  require follows_the_laws(tree, ticks) and end <= ticks.size
  claim every now in 0..end { stays_shut(tree, sequence, body, ticks[now].statuses) }
  decreases end

  if end == 0 { return }
  stays_shut_until(tree, sequence, body, ticks, end - 1)
  only_what_can_act_cools_down(tree)
  prove stays_shut(tree, sequence, body, ticks[end - 1].statuses)
}

spec fn is_skipped_when_open(tree: Tree, sequence: Size, body: Size) -> Bool {
  require sequence < tree.count() and body <= tree.count()

  every start: Start, tick: Tick {
    if could_happen(tree, start, tick) and passes_tests(tree, sequence, body, start.world) {
      tick.statuses[sequence] == :skipped
    }
  }
}

spec fn stays_shut(tree: Tree, sequence: Size, body: Size, now: [Status]) -> Bool {
  require sequence < tree.count() == now.size

  now[sequence] != :running
    and every at in body..tree.count() { tree.parent(at) != sequence or now[at] == :skipped }
}
