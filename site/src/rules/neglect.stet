// Finds what never ran in any of the situations, though the tree isn't known to rule it out. These
// are observations and not proofs, since another situation might go differently.
import ./reach { Reason }
import ./run { Tick }
import ./tree { Tree }
import ./wishing { goes_past }

// A child of a priority that never ran, though it would have on `ticks_ready` ticks but for its
// `rivals`. The first of those ticks is `tick` in the run `situation`. The rivals are in the tree's
// order, and may be in the branch's own priority or in any around it.
pub data Crowded { branch: Size, rivals: List<Size>, ticks_ready: Int, situation: Size, tick: Size }

// `untried` has the other actions that never ran.
pub data Neglect { crowded: List<Crowded>, untried: List<Size> }

pub fn find(tree: Tree, reasons: [Reason?], runs: [run.Run]) -> Neglect {
  winners = runs.map(played => played.ticks.map(tick => winners_over(tree, tick)))
  var crowded = List<Crowded>(), untried = List<Size>()
  for at in 0..tree.count() {
    has_run = runs.any(played => played.ticks.any(tick => tick.statuses[at].is_busy()))
    is_reported = crowded.any(outer => tree.is_within(at, outer.branch))
    if has_run or is_reported or not has_reachable_action(tree, reasons, at) { continue }
    if crowding(tree, winners, at) is some(found) {
      crowded.push(found)
    } else if tree.kind(at).takes_time() {
      untried.push(at)
    }
  }

  Neglect { crowded, untried }
}

fn has_reachable_action(tree: Tree, reasons: [Reason?], branch: Size) -> Bool {
  for at in branch..tree.count() {
    if reasons[at] is none and tree.kind(at).takes_time() and tree.is_within(at, branch) {
      return true
    }
  }

  false
}

// `winners` has what `winners_over` gave for each tick of each situation.
fn crowding(tree: Tree, winners: [List<List<Size?>>], branch: Size) -> Crowded? {
  if tree.kind(try tree.parent(branch)) != :priority { return none }
  var losses = List<(Size, Size)>(), rivals = List<Size>()
  for situation, ticks in winners {
    for now, winner_over in ticks {
      rival = winner_over[branch] else continue
      losses.push((situation, now))
      if not rivals.has(rival) { rivals.push(rival) }
    }
  }

  (situation, tick) = try losses.first()
  Crowded { branch, rivals: rivals.sorted(), ticks_ready: losses.size, situation, tick }
}

// For each node that was ready on this tick and didn't run, the higher priority that won instead.
// A node is ready if it would have run an action had every higher priority failed, at any level.
fn winners_over(tree: Tree, tick: Tick) -> List<Size?> {
  // The child at which each group stops, or would if it were asked, once the loop has come to it.
  var stops = List<Size?>.filled(tree.count(), none)

  // The winner over each node that nothing but higher priorities kept from being asked.
  var winners = List<Size?>.filled(tree.count(), none)
  for at, wish in tick.wishes {
    group = tree.parent(at) else continue
    winners[at] = match stops[group] {
      _ if wish == :remembered => none
      some(_) if tree.kind(group) != :priority => none
      some(higher) if tick.statuses[group].was_asked() => higher
      else => winners[group]
    }

    if stops[group] is none and not goes_past(tree.kind(group), wish) { stops[group] = at }
  }

  List.filled_by(tree.count(), at => if tick.wishes[at].is_busy() { winners[at] } else { none })
}
