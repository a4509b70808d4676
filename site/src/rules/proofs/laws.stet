// What follows from the laws about the nodes that are busy.
part of laws

// The laws leave no room for two actions to run on one tick.
pub proof fn only_one_action_runs(
  tree: Tree,
  start: Start,
  now: [Status],
  first: Size,
  second: Size,
) {
  require is_lawful(tree, start, now) and first < second < tree.count()
  require tree.kind(first).takes_time() and now[first].is_busy()
  claim not now[second].is_busy()
  decreases second

  if not now[second].is_busy() { return }

  busy_nodes_form_a_chain(tree, start, now, first, second)
  if tree.parent(second) is some(parent) and first < parent {
    only_one_action_runs(tree, start, now, first, parent)
  }
}

// No busy node is listed between another and its parent.
proof fn busy_nodes_form_a_chain(
  tree: Tree,
  start: Start,
  now: [Status],
  first: Size,
  second: Size,
) {
  require is_lawful(tree, start, now) and first < second < tree.count()
  require now[first].is_busy() and now[second].is_busy()
  claim tree.parent(second) is some(parent) and first <= parent and now[parent].is_busy()
  decreases first + second

  if tree.parent(second) is some(parent) and parent < first {
    busy_nodes_form_a_chain(tree, start, now, parent, first)
    if tree.parent(first) is some(other) and parent < other {
      busy_nodes_form_a_chain(tree, start, now, other, second)
    }
  }
}

pub proof fn groups_share_in_being_busy(
  tree: Tree,
  start: Start,
  now: [Status],
  top: Size,
  at: Size,
) {
  require is_lawful(tree, start, now) and at < tree.count()
  require tree.encloses(top, at) and now[at].is_busy()
  claim now[top].is_busy()
  decreases at

  if at != top and tree.parent(at) is some(parent) {
    groups_share_in_being_busy(tree, start, now, top, parent)
  }
}

pub proof fn busy_nodes_hold_an_action(tree: Tree, start: Start, now: [Status], at: Size) {
  require is_lawful(tree, start, now) and at < tree.count()
  claim if now[at].is_busy() { holds_a_busy_action(tree, now, at) }
  decreases tree.count() - at

  prove every child in 0..tree.count() {
    if tree.parent(child) == at and now[child].is_busy() { holds_a_busy_action(tree, now, at) }
  } by {
    busy_nodes_hold_an_action(tree, start, now, child)
    prove every inner in 0..tree.count() {
      if tree.encloses(child, inner) { tree.encloses(at, inner) }
    } by {
      nests(tree, at, child, inner)
    }
  }
}

pub spec fn holds_a_busy_action(tree: Tree, now: [Status], top: Size) -> Bool {
  any at, status in now {
    at < tree.count() and tree.kind(at).takes_time() and status.is_busy() and tree.encloses(top, at)
  }
}
