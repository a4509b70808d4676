// How a sequence's cooldown starts and counts, and what that promises of a whole run.
import ./conditions { World }
import ./laws { Start }
import ./project { Fact }
import ./run
import ./status { Status }
import ./tick { Tick, follows_the_laws, is_lawful_tick, start_of, status_on }
import ./tree { Tree }

part proofs/cooldowns

// Which tick of its cooldown each node is on, or else 0, on the tick after `last`.
pub fn next(tree: Tree, last: Tick) -> List<Int> {
  require last.statuses.size == tree.count() and last.cooling.size == tree.count()
  claim every world: World { are_counted(tree, Start { world, last }, result) }

  List.filled_by(tree.count(), at => match tree.nodes[at].cooldown {
    some(_) if last.statuses[at] is :finished | :concluded => 1
    some(length) if 0 < last.cooling[at] < length => last.cooling[at] + 1
    else => 0
  })
}

// A sequence with no action in it can only pass on tests alone, so its cooldown never starts.
pub fn can_start(tree: Tree, sequence: Size) -> Bool {
  require sequence < tree.count()
  claim result == can_cool_down(tree, sequence)

  if tree.nodes[sequence].cooldown is none { return false }
  for at in sequence..tree.count() {
    if tree.kind(at).takes_time() and tree.is_within(at, sequence) { return true }
  }

  false
}

// A cooldown lasts exactly its number of ticks, and only a success starts one. So a run starts with
// none, and a box that has no cooldown never cools down.
pub proof fn a_cooldown_follows_a_success(
  tree: Tree,
  facts: List<Fact>,
  painting: List<World>,
  now: Size,
  at: Size,
) {
  require now < painting.size and at < tree.count()
  claim if run.play(tree, facts, painting) returns played {
    counts_from_its_success(tree, played.ticks, now, at)
  }

  if run.play(tree, facts, painting) returns played {
    the_count_is_true(tree, played.ticks, now, at)
  }
}

// Nothing inside a sequence is tried or runs while it's cooling down.
pub proof fn nothing_runs_in_a_cooldown(
  tree: Tree,
  facts: List<Fact>,
  painting: List<World>,
  now: Size,
  sequence: Size,
  at: Size,
) {
  require now < painting.size and sequence < at < tree.count() and tree.encloses(sequence, at)
  claim if run.play(tree, facts, painting) returns played {
    tick = played.ticks[now]
    if should_be_cooling(tree, played.ticks, now, sequence) {
      tick.statuses[at] == :skipped and tick.action != at
    }
  }

  if run.play(tree, facts, painting) returns played {
    the_count_is_true(tree, played.ticks, now, sequence)
    all_inside_is_skipped(
      tree,
      start_of(tree, played.ticks, now),
      played.ticks[now].statuses,
      sequence,
      at,
    )
  }
}

// A sequence that's tried fails with no child to blame on just the ticks of its cooldown.
pub proof fn only_a_cooldown_fails_at_once(
  tree: Tree,
  facts: List<Fact>,
  painting: List<World>,
  now: Size,
  sequence: Size,
) {
  require now < painting.size and sequence < tree.count() and tree.kind(sequence) is :sequence(_)
  claim if run.play(tree, facts, painting) returns played {
    statuses = played.ticks[now].statuses
    if statuses[sequence].was_asked() {
      fails_at_once(tree, statuses, sequence)
        == should_be_cooling(tree, played.ticks, now, sequence)
    }
  }

  if run.play(tree, facts, painting) returns played {
    the_count_is_true(tree, played.ticks, now, sequence)
    count = played.ticks[now].cooling[sequence]
    prove count == 0 or cools_after(tree, played.ticks, now - count, now, sequence)
  }
}

spec fn fails_at_once(tree: Tree, statuses: [Status], sequence: Size) -> Bool {
  statuses.get(sequence) == :failed
    and every at in 0..tree.count() { tree.parent(at) != sequence or statuses.get(at) == :skipped }
}

// The count that an explanation gives is the number of ticks since the success.
spec fn counts_from_its_success(tree: Tree, ticks: [Tick], now: Size, at: Size) -> Bool {
  require now < ticks.size and at < tree.count()

  count = ticks[now].cooling.get(at) else return false
  0 <= count <= now and every then in 0..now {
    (count == now - then) == cools_after(tree, ticks, then, now, at)
  }
}

spec fn should_be_cooling(tree: Tree, ticks: [Tick], now: Size, at: Size) -> Bool {
  require now < ticks.size and at < tree.count()

  any then in 0..now { cools_after(tree, ticks, then, now, at) }
}

// Whether the tick `now` is within the cooldown that a success on the tick `then` calls for.
spec fn cools_after(tree: Tree, ticks: [Tick], then: Size, now: Size, at: Size) -> Bool {
  require then < now < ticks.size and at < tree.count()

  tree.nodes[at].cooldown is some(length)
    and now - then <= length
    and succeeds_by_acting(ticks, then, at)
}

// The node is tried and succeeds, and an action in it has run since it last began.
spec fn succeeds_by_acting(ticks: [Tick], now: Size, at: Size) -> Bool {
  require now < ticks.size

  status = status_on(ticks, now, at)
  status.was_asked() and status.is_success() and any acted in 0..=now {
    status_on(ticks, acted, at).is_busy()
      and every between in acted..now { status_on(ticks, between, at) == :running }
  }
}

pub spec fn can_cool_down(tree: Tree, at: Size) -> Bool {
  require at < tree.count()

  tree.nodes[at].cooldown is not none and holds_an_action(tree, at)
}

spec fn holds_an_action(tree: Tree, top: Size) -> Bool {
  any at in 0..tree.count() { tree.kind(at).takes_time() and tree.encloses(top, at) }
}

pub spec fn are_counted(tree: Tree, start: Start, cooling: [Int]) -> Bool {
  cooling.size == tree.count()
    and every at, count in cooling { count == laws.cooldown_tick(tree, start, at) }
}
