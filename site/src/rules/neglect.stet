// Finds what never ran in any of the situations, though the tree isn't known to rule it out. These
// are observations and not proofs, since another situation might go differently.
import ./reach { Reason }
import ./readiness { is_ready, is_way_open, wins_over }
import ./run { Run }
import ./sightings { Sighting }
import ./tick { Tick, is_possible }
import ./tree { Tree }
import ./wishing { gets_to, goes_past, stops_at }

part proofs/neglect

// A child of a priority that never ran, though it would have on `ticks_ready` ticks but for its
// `rivals`. `sighting` is the first of those ticks. The rivals are in the tree's order, and may be
// in the branch's own priority or in any around it.
pub data Crowded { branch: Size, rivals: List<Size>, ticks_ready: Int, sighting: Sighting }

// `unexplained` has the other actions that never ran. The study finds each of those to be either
// cut off or untried.
pub data Neglect { crowded: List<Crowded>, unexplained: List<Size> }

pub fn find(tree: Tree, reasons: [Reason?], runs: [Run]) -> Neglect {
  proved require reasons.size == tree.count() and run.are_lawful(tree, runs)

  // A branch that's called crowded out never ran, and its count and its rivals are true.
  claim every found in result.crowded {
    is_crowded(tree, runs, found.branch) and tells_its_losses(tree, runs, found)
  }

  // None is missed, unless a branch around it is reported, or all its actions are unreachable.
  claim every at in 0..tree.count() { is_accounted_for(tree, reasons, runs, result.crowded, at) }

  // What's inside a crowded branch isn't reported again.
  claim every first, outer in result.crowded {
    every second, inner in result.crowded {
      first == second or not tree.encloses(outer.branch, inner.branch)
    }
  }

  // The unexplained actions are just those that never ran, and that nothing else accounts for.
  claim every at: Size {
    result.unexplained.has(at) == is_unexplained(tree, reasons, runs, result.crowded, at)
  }

  winners = runs.map(played => played.ticks.map(tick => winners_over(tree, tick)))
  prove are_all_the_winners(tree, runs, winners)
  var crowded = List<Crowded>(), unexplained = List<Size>()
  for at in 0..tree.count() {
    invariant every found in crowded { found.branch < at }
    invariant every done in 0..at { is_accounted_for(tree, reasons, runs, crowded, done) }
    invariant every node: Size {
      unexplained.has(node) == (node < at and is_unexplained(tree, reasons, runs, crowded, node))
    }

    has_run = runs.any(played => played.lights(at))
    prove has_run != never_ran(runs, at)
    is_reported = crowded.any(outer => tree.is_within(at, outer.branch))
    if has_run or is_reported or not has_reachable_action(tree, reasons, at) { continue }
    if crowding(tree, winners, at) is some(found) {
      proof a_summary_is_true(tree, runs, winners, found)
      crowded.push(found)
    } else if tree.kind(at).takes_time() {
      unexplained.push(at)
    }
  }

  Neglect { crowded, unexplained }
}

fn has_reachable_action(tree: Tree, reasons: [Reason?], branch: Size) -> Bool {
  require reasons.size == tree.count()
  claim result == might_act(tree, reasons, branch)

  for at in branch..tree.count() {
    if reasons[at] is none and tree.kind(at).takes_time() and tree.is_within(at, branch) {
      return true
    }
  }

  false
}

// `winners` has what `winners_over` gave for each tick of each situation.
fn crowding(tree: Tree, winners: [List<List<Size?>>], branch: Size) -> Crowded? {
  proved require branch < tree.count() and every ticks in winners {
    every winner_over in ticks { winner_over.size == tree.count() }
  }

  claim (result is not none)
    == (is_branch(tree, branch) and any ticks in winners {
      any winner_over in ticks { winner_over[branch] is not none }
    })

  claim if result is some(found) {
    found.branch == branch and tallies_the_winners(winners, found)
  }

  if tree.kind(try tree.parent(branch)) != :priority { return none }
  var losses = List<Sighting>(), rivals = List<Size>()
  for situation, ticks in winners {
    invariant losses.size == winners[..situation].sum(it => losses_in(it, branch))
    invariant is_gathered(winners, branch, losses.first(), rivals, Sighting { situation, tick: 0 })

    for now, winner_over in ticks {
      invariant losses.size
        == winners[..situation].sum(it => losses_in(it, branch)) + losses_in(ticks[..now], branch)
      invariant is_gathered(winners, branch, losses.first(), rivals, Sighting {
        situation,
        tick: now,
      })

      rival = winner_over[branch] else continue
      losses.push(Sighting { situation, tick: now })
      if not rivals.has(rival) { rivals.push(rival) }
    }
  }

  sighting = try losses.first()
  Crowded { branch, rivals: rivals.sorted(), ticks_ready: losses.size, sighting }
}

// For each node that was ready on this tick and didn't run, the higher priority that won instead.
// A node is ready if it would have run an action had every higher priority failed, at any level.
fn winners_over(tree: Tree, tick: Tick) -> List<Size?> {
  proved require is_possible(tree, tick)
  claim are_the_winners(tree, tick, result)

  // The child at which each group stops, or would if it were asked, once the loop has come to it.
  var stops = List<Size?>.filled(tree.count(), none)

  // The winner over each node that nothing but higher priorities kept from being asked.
  var winners = List<Size?>.filled(tree.count(), none)
  for at, wish in tick.wishes {
    invariant every node, stop in stops {
      if stop is some(child) {
        child < at and stops_at(tree, tick.wishes, node, child)
      } else {
        gets_to(tree, tick.wishes, node, at)
      }
    }

    invariant every node, winner in winners {
      if node < at { is_kept_out_by(tree, tick, node, winner) } else { winner is none }
    }

    group = tree.parent(at) else continue
    proof readiness.a_group_gets_as_far_as_its_stop(tree, tick, group, at, stops[group])
    winners[at] = match stops[group] {
      _ if wish == :remembered or tick.is_cooling(group) => none
      some(_) if tree.kind(group) != :priority => none
      some(higher) if tick.statuses[group].was_asked() => higher
      else => winners[group]
    }

    if stops[group] is none and not goes_past(tree.kind(group), wish) { stops[group] = at }
  }

  List.filled_by(tree.count(), at => if tick.wishes[at].is_busy() { winners[at] } else { none })
}

// A child of a priority that never ran, though it was ready at some point.
pub spec fn is_crowded(tree: Tree, runs: [Run], branch: Size) -> Bool {
  is_branch(tree, branch) and never_ran(runs, branch) and any played in runs {
    any tick in played.ticks { is_ready(tree, tick, branch) }
  }
}

spec fn is_branch(tree: Tree, at: Size) -> Bool {
  at < tree.count() and tree.parent(at) is some(group) and tree.kind(group) == :priority
}

pub spec fn never_ran(runs: [Run], at: Size) -> Bool {
  every played in runs {
    every tick in played.ticks { at < tick.statuses.size and not tick.statuses[at].is_busy() }
  }
}

// The card counts just the ticks when the branch was ready, and Show goes to the first. It lost
// each of them to a rival that's named, and each of those won one. They're named once, in the
// tree's order.
pub spec fn tells_its_losses(tree: Tree, runs: [Run], found: Crowded) -> Bool {
  found.ticks_ready == runs.sum(played => ready_count(tree, played, found.branch))
    and is_first_ready(tree, runs, found)
    and always_loses(tree, runs, found)
    and (every rival in found.rivals { has_beaten(tree, runs, rival, found.branch) })
    and every place in 1..found.rivals.size { found.rivals[place - 1] < found.rivals[place] }
}

spec fn ready_count(tree: Tree, played: Run, branch: Size) -> Int {
  played.ticks.count(tick => is_ready(tree, tick, branch))
}

spec fn is_first_ready(tree: Tree, runs: [Run], found: Crowded) -> Bool {
  first = found.sighting
  first.situation < runs.size
    and first.tick < runs[first.situation].ticks.size
    and is_ready(tree, runs[first.situation].ticks[first.tick], found.branch)
    and every situation, played in runs {
      every now, tick in played.ticks {
        if (Sighting { situation, tick: now }).is_before(first) {
          not is_ready(tree, tick, found.branch)
        }
      }
    }
}

spec fn always_loses(tree: Tree, runs: [Run], found: Crowded) -> Bool {
  every played in runs {
    every tick in played.ticks {
      if is_ready(tree, tick, found.branch) {
        any rival in found.rivals { wins_over(tree, tick, rival, found.branch) }
      }
    }
  }
}

spec fn has_beaten(tree: Tree, runs: [Run], rival: Size, branch: Size) -> Bool {
  any played in runs {
    any tick in played.ticks {
      is_ready(tree, tick, branch) and wins_over(tree, tick, rival, branch)
    }
  }
}

pub spec fn is_accounted_for(
  tree: Tree,
  reasons: [Reason?],
  runs: [Run],
  crowded: [Crowded],
  at: Size,
) -> Bool {
  require reasons.size == tree.count()

  if is_crowded(tree, runs, at) and might_act(tree, reasons, at) {
    is_in_a_crowded_branch(tree, crowded, at)
  }
}

pub spec fn is_unexplained(
  tree: Tree,
  reasons: [Reason?],
  runs: [Run],
  crowded: [Crowded],
  at: Size,
) -> Bool {
  at < tree.count() == reasons.size
    and tree.kind(at).takes_time()
    and never_ran(runs, at)
    and reasons[at] is none
    and not is_in_a_crowded_branch(tree, crowded, at)
}

spec fn is_in_a_crowded_branch(tree: Tree, crowded: [Crowded], at: Size) -> Bool {
  any found in crowded { tree.encloses(found.branch, at) }
}

spec fn might_act(tree: Tree, reasons: [Reason?], branch: Size) -> Bool {
  require reasons.size == tree.count()

  any at, reason in reasons {
    reason is none and tree.kind(at).takes_time() and tree.encloses(branch, at)
  }
}
