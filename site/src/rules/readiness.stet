// What it means for a branch to be ready on a tick, and to lose that tick to a rival.
import ./laws { Start }
import ./status { Status }
import ./tick { Tick, is_lawful_tick, is_possible }
import ./tree { Tree, nests, siblings_share_nothing }
import ./wishing { gets_to, stops_at, wishes_come_true }

part proofs/readiness

// Whether `rival` is a higher priority than the branch, at its own level or at any above.
pub spec fn outranks(tree: Tree, rival: Size, branch: Size) -> Bool {
  require branch < tree.count()
  claim if result {
    rival < branch
      and tree.parent(rival) is some(group)
      and tree.kind(group) == :priority
      and tree.encloses(group, branch)
  }

  decreases branch

  tree.is_above(rival, branch)
    or (tree.parent(branch) is some(group) and outranks(tree, rival, group))
}

pub spec fn is_ready(tree: Tree, tick: Tick, branch: Size) -> Bool {
  branch < tree.count() == tick.wishes.size
    and tick.wishes[branch].is_busy()
    and is_way_open(tree, tick, branch)
}

// Whether every sequence around a node would get as far as it, and is neither cooling down nor has
// already moved on.
pub spec fn is_way_open(tree: Tree, tick: Tick, at: Size) -> Bool {
  require at < tree.count() == tick.wishes.size
  decreases at

  group = tree.parent(at) else return true
  tick.wishes[at] != :remembered
    and tick.cooling.get(group) == 0
    and (tree.kind(group) == :priority or gets_to(tree, tick.wishes, group, at))
    and is_way_open(tree, tick, group)
}

// Whether `rival` is a higher priority that was tried on this tick, and didn't fail.
pub spec fn wins_over(tree: Tree, tick: Tick, rival: Size, branch: Size) -> Bool {
  branch < tree.count() == tick.statuses.size
    and outranks(tree, rival, branch)
    and tick.statuses[rival] is :passed | :running | :finished | :concluded
}

// A branch is ready just if it would have run had every higher priority failed.
pub proof fn a_ready_branch_would_have_run(
  tree: Tree,
  start: Start,
  tick: Tick,
  imagined: [Status],
  branch: Size,
) {
  require branch < tree.count() and is_lawful_tick(tree, start, tick)
  require is_rigged_for(tree, start, imagined, branch)
  claim is_ready(tree, tick, branch) == imagined[branch].is_busy()

  an_open_way_is_taken(tree, start, tick, imagined, branch, branch)
  wishes_come_true(tree, start, tick.wishes, imagined, branch)
}

// The branch's higher priorities fail whenever they're asked, and all else obeys the laws.
spec fn is_rigged_for(tree: Tree, start: Start, now: [Status], branch: Size) -> Bool {
  require branch < tree.count()

  start.last.statuses.size == tree.count()
    and now.size == tree.count()
    and every at in 0..tree.count() {
      laws.is_reached_lawfully(tree, start, now, at)
        and laws.is_remembered_lawfully(tree, start, now, at)
        and if outranks(tree, at, branch) {
          now[at] is :skipped | :failed
        } else {
          laws.answers_lawfully(tree, start, now, at)
        }
    }
}
