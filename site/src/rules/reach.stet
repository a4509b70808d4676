// Finds the nodes that no timeline could ever reach. It looks at the tree alone, and is proved
// never to name a node that can be reached. It may miss some that can't.
import ./conditions { Condition, World }
import ./cooldowns { cools_only_what_can, only_what_can_act_cools_down }
import ./laws { Start }
import ./project { Fact }
import ./readiness { outranks }
import ./run
import ./status { Status }
import ./tick { Tick, follows_the_laws, is_lawful_tick, start_of }
import ./tree { Tree }

part proofs/reach

pub type Reason =
  | behind(Size)  // This higher priority can't fail.
  | covered(Size, Size)  // These two higher priorities can't both fail.
  | shadowed(Size)  // This outranks the node's sequence, and can't fail if that one's tests pass.
  | contradicted  // The tests that open the node's sequence can't all pass.
  | inside  // The node's group is unreachable.

// SPEC.md: A branch is called unreachable only when the tree's structure proves it. So whatever the
// timeline and the effects, no tick reaches it.
pub proof fn unreachable_nodes_never_run(
  tree: Tree,
  facts: List<Fact>,
  painting: List<World>,
  at: Size,
) {
  require at < tree.count() and unreachable(tree)[at] is not none
  claim if run.play(tree, facts, painting) returns played {
    every tick in played.ticks { tick.statuses[at] == :skipped }
  }
}

// For each node, why it's unreachable, or none if it isn't known to be.
pub fn unreachable(tree: Tree) -> List<Reason?> {
  claim result.size == tree.count()
  claim every at, reason in result { reason is none or is_never_reached(tree, at) }

  // The reason that a card gives is true, and so is what it says of the rivals that it names.
  claim every at, reason in result { is_true_of(tree, at, reason) }

  // It always finds what's behind a branch that no test or cooldown can make fail, and all that's
  // inside that.
  claim every at, reason in result { reason is not none or not is_plainly_hidden(tree, at) }
  claim every at, reason in result {
    (reason == :inside) == (tree.parent(at) is some(group) and result[group] is not none)
  }

  var reasons = List<Reason?>()
  for at in 0..tree.count() {
    invariant reasons.size == at

    // A group comes before its children, so its verdict is there for them to rest on.
    invariant every done, reason in reasons { reason is none or is_never_reached(tree, done) }

    reasons.push(match tree.parent(at) {
      none => none
      some(group) if reasons[group] is not none => :inside
      some(group) if tree.kind(group) == :priority => outranked(tree, at)
      some(group) => shut_out(tree, group, at)
    })
  }

  reasons
}

// Why a priority never gets as far as this child.
fn outranked(tree: Tree, at: Size) -> Reason? {
  require at < tree.count()
  claim result is none or is_never_reached(tree, at)
  claim result != :inside and is_true_of(tree, at, result)
  claim result is not none or not is_plainly_hidden(tree, at)

  proof only_what_can_act_cools_down(tree)
  if blocker(tree, at, []) is some(higher) { return :behind(higher) }
  for node in tree.nodes {
    condition = node.kind.condition() else continue
    when_true = blocker(tree, at, [condition]) else continue
    when_false = blocker(tree, at, [condition.opposite()]) else continue
    return if when_true == when_false {
      :behind(when_true)
    } else {
      :covered(when_true, when_false)
    }
  }

  none
}

// Why a sequence never gets as far as this child.
fn shut_out(tree: Tree, sequence: Size, at: Size) -> Reason? {
  require at < tree.count() and tree.parent(at) == sequence and tree.kind(sequence) != :priority
  claim result is none or is_never_reached(tree, at)
  claim result != :inside and is_true_of(tree, at, result)

  body = try tree.nodes[..at + 1].find_where(
    node => node.parent == sequence and node.kind is not :test(_)
  )
  tests = tests_before(tree, sequence, body)
  reason = if are_contradictory(tests) {
    Reason.contradicted
  } else {
    :shadowed(try blocker(tree, sequence, tests))
  }

  proof sequence_never_opens(tree, sequence, body, at)
  reason
}

fn tests_before(tree: Tree, sequence: Size, end: Size) -> List<Condition> {
  require end <= tree.count()
  claim every world: World {
    if passes_tests(tree, sequence, end, world) { all_hold(result, world) }
  }

  tree.nodes[..end].filter_map(node => if node.parent == sequence {
    node.kind.condition()
  } else {
    none
  })
}

fn are_contradictory(tests: [Condition]) -> Bool {
  claim every world: World { not (result and all_hold(tests, world)) }

  tests.any(first => tests.any(second => first.implies(second.opposite())))
}

// The highest priority above this node, at any level, that can't fail while the conditions hold.
fn blocker(tree: Tree, at: Size, given: [Condition]) -> Size? {
  require at < tree.count()
  claim result is none or is_always_skipped(tree, at, given)
  claim if result is some(rival) {
    outranks(tree, rival, at) and never_fails(tree, rival, given)
  }

  claim result is not none or not is_plainly_hidden(tree, at)

  group = try tree.parent(at)
  if blocker(tree, group, given) is some(outer) { return outer }
  if tree.kind(group) != :priority { return none }
  for higher in 0..at {
    if tree.parent(higher) == group and cannot_fail(tree, higher, given) { return higher }
  }

  none
}

fn cannot_fail(tree: Tree, at: Size, given: [Condition]) -> Bool {
  require at < tree.count()
  claim if result { never_fails(tree, at, given) }
  claim result or not needs_no_test(tree, at)

  match tree.kind(at) {
    :test(condition) => given.any(known => known.implies(condition))
    :action(_, _) | :wait(_) => true
    :priority => {
      for child in at + 1..tree.count() {
        if tree.parent(child) == at and cannot_fail(tree, child, given) { return true }
      }

      false
    }
    :sequence(_) => {
      for child in at + 1..tree.count() {
        invariant every done in 0..child {
          tree.parent(done) != at or never_fails(tree, done, given)
        }

        if tree.parent(child) == at and not cannot_fail(tree, child, given) { return false }
      }

      not cooldowns.can_start(tree, at)
    }
  }
}

// What each reason tells the member. It's said of wishes, or else a rival that's never asked would
// count as one that can't fail.
pub spec fn is_true_of(tree: Tree, at: Size, reason: Reason?) -> Bool {
  require at < tree.count()

  group = tree.parent(at) else return reason is none
  match reason {
    none => true
    some(:behind(rival)) => outranks(tree, rival, at) and never_fails(tree, rival, [])
    some(:covered(first, second)) => first != second
      and outranks(tree, first, at)
      and outranks(tree, second, at)
      and never_both_fail(tree, first, second)
    some(:shadowed(rival)) => tree.kind(group) is :sequence(_)
      and outranks(tree, rival, group)
      and every start: Start, tick: Tick {
        if could_happen(tree, start, tick) and opens(tree, group, start.world) {
          tick.wishes[rival] != :failed
        }
      }
    some(:contradicted) => tree.kind(group) is :sequence(_)
      and every world: World { not opens(tree, group, world) }
    some(:inside) => is_never_reached(tree, group)
  }
}

// Every tick of every run is one of these.
spec fn could_happen(tree: Tree, start: Start, tick: Tick) -> Bool {
  is_lawful_tick(tree, start, tick) and cools_only_what_can(tree, tick)
}

spec fn never_both_fail(tree: Tree, first: Size, second: Size) -> Bool {
  require first < tree.count() and second < tree.count()

  every start: Start, tick: Tick {
    if could_happen(tree, start, tick) {
      tick.wishes[first] != :failed or tick.wishes[second] != :failed
    }
  }
}

// Whether all the tests hold that the sequence has before any other kind of child.
spec fn opens(tree: Tree, sequence: Size, world: World) -> Bool {
  every end in 0..=tree.count() {
    if has_only_tests(tree, sequence, end) { passes_tests(tree, sequence, end, world) }
  }
}

spec fn has_only_tests(tree: Tree, sequence: Size, end: Size) -> Bool {
  require end <= tree.count()

  every at in 0..end { tree.parent(at) != sequence or tree.kind(at) is :test(_) }
}

spec fn is_plainly_hidden(tree: Tree, at: Size) -> Bool {
  any rival in 0..at { tree.is_above(rival, at) and needs_no_test(tree, rival) }
}

// Whether a branch would get by even if every test failed, and all that can cool down were doing
// so.
spec fn needs_no_test(tree: Tree, at: Size) -> Bool {
  require at < tree.count()
  decreases tree.count() - at

  match tree.kind(at) {
    :test(_) => false
    :action(_, _) | :wait(_) => true
    :priority => any child in at + 1..tree.count() {
      tree.parent(child) == at and needs_no_test(tree, child)
    }
    :sequence(_) => not cooldowns.can_cool_down(tree, at) and every child in at + 1..tree.count() {
      tree.parent(child) != at or needs_no_test(tree, child)
    }
  }
}

spec fn all_hold(conditions: [Condition], world: World) -> Bool {
  every condition in conditions { condition.holds(world) }
}

// Whether each test of the sequence that comes before the position `end` holds.
spec fn passes_tests(tree: Tree, sequence: Size, end: Size, world: World) -> Bool {
  require end <= tree.count()

  every at in 0..end {
    if tree.parent(at) == sequence and tree.kind(at) is :test(condition) { condition.holds(world) }
  }
}

spec fn never_fails(tree: Tree, at: Size, given: [Condition]) -> Bool {
  require at < tree.count()

  every start: Start, tick: Tick {
    if could_happen(tree, start, tick) and all_hold(given, start.world) {
      tick.wishes[at] != :failed
    }
  }
}

spec fn is_always_skipped(tree: Tree, at: Size, given: [Condition]) -> Bool {
  require at < tree.count()

  every start: Start, tick: Tick {
    if could_happen(tree, start, tick) and all_hold(given, start.world) {
      tick.statuses[at] == :skipped
    }
  }
}

spec fn is_never_reached(tree: Tree, at: Size) -> Bool {
  require at < tree.count()

  every ticks: List<Tick> {
    if follows_the_laws(tree, ticks) {
      every tick in ticks { tick.statuses[at] == :skipped }
    }
  }
}
