// What one tick of a behavior tree means, stated with no regard to how it's worked out.
// decide.stet is proved to obey these laws, and the other proofs rest on them alone.
import ./conditions { World }
import ./status { Status }
import ./tree { Tree }

// `before` and `now` have each node's status on the last tick and on this one.
pub spec fn is_lawful(tree: Tree, world: World, before: [Status], now: [Status]) -> Bool {
  before.size == tree.count() and now.size == tree.count() and every at in 0..tree.count() {
    is_reached_lawfully(tree, now, at)
      and is_remembered_lawfully(tree, before, now, at)
      and answers_lawfully(tree, world, now, at)
  }
}

// A node is reached just when its group was asked, and every earlier child let the group go on. A
// priority goes on after a failure, and a sequence only after a success that left the tick free.
pub spec fn is_reached_lawfully(tree: Tree, now: [Status], at: Size) -> Bool {
  require at < tree.count() == now.size

  group = tree.parent(at) else return now[at].was_asked()
  is_its_turn = every earlier in 0..at {
    if tree.parent(earlier) == group {
      if tree.kind(group) == :priority {
        now[earlier] == :failed
      } else {
        now[earlier].is_success() and not now[earlier].is_busy()
      }
    }
  }

  (now[at] != :skipped) == (now[group].was_asked() and is_its_turn)
}

// Only a sequence that's under way remembers a child, and only one that had succeeded.
pub spec fn is_remembered_lawfully(tree: Tree, before: [Status], now: [Status], at: Size) -> Bool {
  require at < tree.count() == now.size and now.size == before.size

  if now[at] != :remembered { return true }
  group = tree.parent(at) else return false
  tree.kind(group) is :sequence(_) and before[group] == :running and before[at].is_success()
}

// A test says whether its condition holds, and an action takes the tick.
pub spec fn answers_lawfully(tree: Tree, world: World, now: [Status], at: Size) -> Bool {
  require at < tree.count() == now.size

  if not now[at].was_asked() { return true }
  match tree.kind(at) {
    :test(condition) => now[at] == if condition.holds(world) { :passed } else { :failed }
    :action(_, _) | :wait(_) => now[at].is_busy()
    :priority | :sequence(_) => follows_its_children(tree, now, at)
  }
}

// A group is busy just when a child is. A priority fails just when all of its children do, and a
// sequence when any of them does.
pub spec fn follows_its_children(tree: Tree, now: [Status], group: Size) -> Bool {
  require group < tree.count() == now.size

  is_busy = any at in 0..tree.count() { tree.parent(at) == group and now[at].is_busy() }
  has_failed = if tree.kind(group) == :priority {
    every at in 0..tree.count() { tree.parent(at) != group or now[at] == :failed }
  } else {
    any at in 0..tree.count() { tree.parent(at) == group and now[at] == :failed }
  }

  now[group].is_busy() == is_busy and (now[group] == :failed) == has_failed
}

// The laws leave no room for two actions to run on one tick.
pub proof fn only_one_action_runs(
  tree: Tree,
  world: World,
  before: [Status],
  now: [Status],
  first: Size,
  second: Size,
) {
  require is_lawful(tree, world, before, now) and first < second < tree.count()
  require tree.kind(first).takes_time() and now[first].is_busy()
  claim not now[second].is_busy()
  decreases second

  if not now[second].is_busy() { return }

  busy_nodes_form_a_chain(tree, world, before, now, first, second)
  if tree.parent(second) is some(parent) and first < parent {
    only_one_action_runs(tree, world, before, now, first, parent)
  }
}

// No busy node is listed between another and its parent.
proof fn busy_nodes_form_a_chain(
  tree: Tree,
  world: World,
  before: [Status],
  now: [Status],
  first: Size,
  second: Size,
) {
  require is_lawful(tree, world, before, now) and first < second < tree.count()
  require now[first].is_busy() and now[second].is_busy()
  claim tree.parent(second) is some(parent) and first <= parent and now[parent].is_busy()
  decreases first + second

  if tree.parent(second) is some(parent) and parent < first {
    busy_nodes_form_a_chain(tree, world, before, now, parent, first)
    if tree.parent(first) is some(other) and parent < other {
      busy_nodes_form_a_chain(tree, world, before, now, other, second)
    }
  }
}
