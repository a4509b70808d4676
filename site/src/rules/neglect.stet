// Finds what never ran in any of the situations, though the tree isn't known to rule it out. These
// are observations and not proofs, since another situation might go differently.
import ./reach { Reason }
import ./run { Tick }
import ./tree { Tree }

// A child of a priority that never ran, though it would have on `ticks_ready` ticks but for its
// `rivals`. The first of those is at `tick` in the run `situation`.
pub data Crowded { branch: Size, rivals: List<Size>, ticks_ready: Int, situation: Size, tick: Size }

// `untried` has the other actions that never ran.
pub data Neglect { crowded: List<Crowded>, untried: List<Size> }

pub fn find(tree: Tree, reasons: [Reason?], runs: [run.Run]) -> Neglect {
  var crowded = List<Crowded>(), untried = List<Size>()
  for at in 0..tree.count() {
    has_run = runs.any(played => played.ticks.any(tick => tick.statuses[at].is_busy()))
    is_reported = crowded.any(outer => tree.is_within(at, outer.branch))
    if has_run or is_reported or not has_reachable_action(tree, reasons, at) { continue }
    if crowding(tree, runs, at) is some(found) {
      crowded.push(found)
    } else if tree.kind(at).takes_time() {
      untried.push(at)
    }
  }

  Neglect { crowded, untried }
}

fn has_reachable_action(tree: Tree, reasons: [Reason?], branch: Size) -> Bool {
  for at in branch..tree.count() {
    if reasons[at] is none and tree.kind(at).takes_time() and tree.is_within(at, branch) {
      return true
    }
  }

  false
}

fn crowding(tree: Tree, runs: [run.Run], branch: Size) -> Crowded? {
  var losses = List<(Size, Size)>(), rivals = List<Size>()
  for situation, played in runs {
    for now, tick in played.ticks {
      rival = lost_to(tree, tick, branch) else continue
      losses.push((situation, now))
      if not rivals.has(rival) { rivals.push(rival) }
    }
  }

  (situation, tick) = try losses.first()
  Crowded { branch, rivals: rivals.sorted(), ticks_ready: losses.size, situation, tick }
}

// The higher priority that was chosen on a tick when this branch was ready to run.
fn lost_to(tree: Tree, tick: Tick, branch: Size) -> Size? {
  group = try tree.parent(branch)
  if tree.kind(group) != :priority or not tick.wishes[branch].is_busy() { return none }
  tree.children(group)
    .first_where(at => at < branch and tick.statuses[at] is not :skipped | :failed)
}
