// What it means for a branch to be ready on a tick, and to lose that tick to a rival.
import ./laws { Start }
import ./status { Status }
import ./tick { Tick, is_lawful_tick, is_possible }
import ./tree { Tree, nests, siblings_share_nothing }
import ./wishing { gets_to, stops_at, wishes_come_true }

// Whether `rival` is a higher priority than the branch, at its own level or at any above.
pub spec fn outranks(tree: Tree, rival: Size, branch: Size) -> Bool {
  require branch < tree.count()
  claim if result {
    rival < branch
      and tree.parent(rival) is some(group)
      and tree.kind(group) == :priority
      and tree.encloses(group, branch)
  }

  decreases branch

  tree.is_above(rival, branch)
    or (tree.parent(branch) is some(group) and outranks(tree, rival, group))
}

pub spec fn is_ready(tree: Tree, tick: Tick, branch: Size) -> Bool {
  branch < tree.count() == tick.wishes.size
    and tick.wishes[branch].is_busy()
    and is_way_open(tree, tick, branch)
}

// Whether every sequence around a node would get as far as it, and is neither cooling down nor has
// already moved on.
pub spec fn is_way_open(tree: Tree, tick: Tick, at: Size) -> Bool {
  require at < tree.count() == tick.wishes.size
  decreases at

  group = tree.parent(at) else return true
  tick.wishes[at] != :remembered
    and tick.cooling.get(group) == 0
    and (tree.kind(group) == :priority or gets_to(tree, tick.wishes, group, at))
    and is_way_open(tree, tick, group)
}

// Whether `rival` is a higher priority that was tried on this tick, and didn't fail.
pub spec fn wins_over(tree: Tree, tick: Tick, rival: Size, branch: Size) -> Bool {
  branch < tree.count() == tick.statuses.size
    and outranks(tree, rival, branch)
    and tick.statuses[rival] is :passed | :running | :finished | :concluded
}

// A branch is ready just if it would have run had every higher priority failed.
pub proof fn a_ready_branch_would_have_run(
  tree: Tree,
  start: Start,
  tick: Tick,
  imagined: [Status],
  branch: Size,
) {
  require branch < tree.count() and is_lawful_tick(tree, start, tick)
  require is_rigged_for(tree, start, imagined, branch)
  claim is_ready(tree, tick, branch) == imagined[branch].is_busy()

  an_open_way_is_taken(tree, start, tick, imagined, branch, branch)
  wishes_come_true(tree, start, tick.wishes, imagined, branch)
}

// `stop` is the child before `at` where the group would stop, if there's one.
pub proof fn a_group_gets_as_far_as_its_stop(
  tree: Tree,
  tick: Tick,
  group: Size,
  at: Size,
  stop: Size?,
) {
  require is_possible(tree, tick) and at < tree.count() and tree.parent(at) == group
  require if stop is some(child) {
    child < at and stops_at(tree, tick.wishes, group, child)
  } else {
    gets_to(tree, tick.wishes, group, at)
  }

  spec goes_in = tick.statuses[group].was_asked() and not tick.is_cooling(group)
  claim tick.statuses[at] == if goes_in and stop is none { tick.wishes[at] } else { :skipped }
  claim tick.wishes[at] != :skipped
  claim if goes_in and tree.kind(group) == :priority and stop is some(rival) {
    wins_over(tree, tick, rival, at)
  }

  prove every child in 0..=at {
    if tree.parent(child) == group and goes_in {
      (tick.statuses[child] != :skipped) == gets_to(tree, tick.wishes, group, child)
    }
  }
}

// The branch's higher priorities fail whenever they're asked, and all else obeys the laws.
spec fn is_rigged_for(tree: Tree, start: Start, now: [Status], branch: Size) -> Bool {
  require branch < tree.count()

  start.before.size == tree.count() and now.size == tree.count() and every at in 0..tree.count() {
    laws.is_reached_lawfully(tree, start, now, at)
      and laws.is_remembered_lawfully(tree, start, now, at)
      and if outranks(tree, at, branch) {
        now[at] is :skipped | :failed
      } else {
        laws.answers_lawfully(tree, start, now, at)
      }
  }
}

proof fn an_open_way_is_taken(
  tree: Tree,
  start: Start,
  tick: Tick,
  imagined: [Status],
  branch: Size,
  at: Size,
) {
  require branch < tree.count() and tree.encloses(at, branch)
  require is_lawful_tick(tree, start, tick) and is_rigged_for(tree, start, imagined, branch)
  claim imagined[at].was_asked() == is_way_open(tree, tick, at)
  decreases at

  group = tree.parent(at) else return
  nests(tree, group, at, branch)
  an_open_way_is_taken(tree, start, tick, imagined, branch, group)
  if tree.kind(group) == :priority {
    prove every rival in 0..at {
      if tree.parent(rival) == group { outranks(tree, rival, branch) }
    } by {
      outranks_all_inside(tree, rival, at, branch)
    }

    prove every rival in 0..at {
      if tree.parent(rival) == group and imagined[group].was_asked() { imagined[rival] == :failed }
    }
  } else {
    prove every step in 0..at {
      if tree.parent(step) == group {
        imagined[step] == :skipped or imagined[step] == tick.wishes[step]
      }
    } by {
      prove every inner in 0..tree.count() {
        if tree.encloses(step, inner) { not outranks(tree, inner, branch) }
      } by {
        earlier_steps_hold_no_rival(tree, step, at, inner, branch)
      }

      wishes_come_true(tree, start, tick.wishes, imagined, step)
    }

    prove every step in 0..=at {
      if tree.parent(step) == group and imagined[group].was_asked() and not tick.is_cooling(group) {
        (imagined[step] != :skipped) == gets_to(tree, tick.wishes, group, step)
      }
    }
  }
}

proof fn outranks_all_inside(tree: Tree, rival: Size, top: Size, at: Size) {
  require at < tree.count() and tree.is_above(rival, top) and tree.encloses(top, at)
  claim outranks(tree, rival, at)
  decreases at

  if at != top and tree.parent(at) is some(parent) { outranks_all_inside(tree, rival, top, parent) }
}

proof fn earlier_steps_hold_no_rival(
  tree: Tree,
  step: Size,
  later: Size,
  inner: Size,
  branch: Size,
) {
  require step < later <= branch < tree.count() and tree.parent(step) == tree.parent(later)
  require tree.parent(step) is some(group) and tree.kind(group) != :priority
  require tree.encloses(step, inner) and tree.encloses(later, branch)
  claim not outranks(tree, inner, branch)

  siblings_share_nothing(tree, step, later, branch)
}
