// Why the wishes say which branches would have run.
part of readiness

// `stop` is the child before `at` where the group would stop, if there's one.
pub proof fn a_group_gets_as_far_as_its_stop(
  tree: Tree,
  tick: Tick,
  group: Size,
  at: Size,
  stop: Size?,
) {
  require is_possible(tree, tick) and at < tree.count() and tree.parent(at) == group
  require if stop is some(child) {
    child < at and stops_at(tree, tick.wishes, group, child)
  } else {
    gets_to(tree, tick.wishes, group, at)
  }

  spec goes_in = tick.statuses[group].was_asked() and not tick.is_cooling(group)
  claim tick.statuses[at] == if goes_in and stop is none { tick.wishes[at] } else { :skipped }
  claim tick.wishes[at] != :skipped
  claim if goes_in and tree.kind(group) == :priority and stop is some(rival) {
    wins_over(tree, tick, rival, at)
  }

  prove every child in 0..=at {
    if tree.parent(child) == group and goes_in {
      (tick.statuses[child] != :skipped) == gets_to(tree, tick.wishes, group, child)
    }
  }
}

proof fn an_open_way_is_taken(
  tree: Tree,
  start: Start,
  tick: Tick,
  imagined: [Status],
  branch: Size,
  at: Size,
) {
  require branch < tree.count() and tree.encloses(at, branch)
  require is_lawful_tick(tree, start, tick) and is_rigged_for(tree, start, imagined, branch)
  claim imagined[at].was_asked() == is_way_open(tree, tick, at)
  decreases at

  group = tree.parent(at) else return
  nests(tree, group, at, branch)
  an_open_way_is_taken(tree, start, tick, imagined, branch, group)
  if tree.kind(group) == :priority {
    prove every rival in 0..at {
      if tree.parent(rival) == group { outranks(tree, rival, branch) }
    } by {
      outranks_all_inside(tree, rival, at, branch)
    }

    prove every rival in 0..at {
      if tree.parent(rival) == group and imagined[group].was_asked() { imagined[rival] == :failed }
    }
  } else {
    prove every step in 0..at {
      if tree.parent(step) == group {
        imagined[step] == :skipped or imagined[step] == tick.wishes[step]
      }
    } by {
      prove every inner in 0..tree.count() {
        if tree.encloses(step, inner) { not outranks(tree, inner, branch) }
      } by {
        earlier_steps_hold_no_rival(tree, step, at, inner, branch)
      }

      wishes_come_true(tree, start, tick.wishes, imagined, step)
    }

    prove every step in 0..=at {
      if tree.parent(step) == group and imagined[group].was_asked() and not tick.is_cooling(group) {
        (imagined[step] != :skipped) == gets_to(tree, tick.wishes, group, step)
      }
    }
  }
}

proof fn outranks_all_inside(tree: Tree, rival: Size, top: Size, at: Size) {
  require at < tree.count() and tree.is_above(rival, top) and tree.encloses(top, at)
  claim outranks(tree, rival, at)
  decreases at

  if at != top and tree.parent(at) is some(parent) { outranks_all_inside(tree, rival, top, parent) }
}

proof fn earlier_steps_hold_no_rival(
  tree: Tree,
  step: Size,
  later: Size,
  inner: Size,
  branch: Size,
) {
  require step < later <= branch < tree.count() and tree.parent(step) == tree.parent(later)
  require tree.parent(step) is some(group) and tree.kind(group) != :priority
  require tree.encloses(step, inner) and tree.encloses(later, branch)
  claim not outranks(tree, inner, branch)

  siblings_share_nothing(tree, step, later, branch)
}
