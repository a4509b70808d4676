// Edits that mend a problem. Each is tried on a copy first, and is only offered if it helps.
import ./outline { Outline }
import ./project { Project }
import ./reach { Reason }
import ./rewire
import ./run
import ./study { Study }
import ./tree { Tree }
import ./turns { Dither }

pub type Repair = raise(branch: Size, above: Size) | commit(sequence: Size)

pub fn Repair.applied_to(self, outline: Outline) -> Outline {
  var repaired = copy outline
  match self {
    :commit(sequence) => repaired.rows[sequence].kind = :sequence(true)
    :raise(branch, above) => {
      place =
        rewire.beside(outline.tree(), outline.rows[above].id, 0) else panic("a rival has a group")
      repaired = rewire.move(outline, outline.rows[branch].id, place) else panic("they're siblings")
    }
  }

  repaired
}

// The move for the unreachable box `hidden`. That problem lies in the tree alone, and no situation
// need call for the box, so the move is judged by the tree alone.
pub fn free(project: Project, study: Study, hidden: Size, branch: Size, above: Size) -> Repair? {
  repair = Repair.raise(branch, above)
  after = repair.applied_to(project.outline).tree()
  reasons = reach.unreachable(after)
  is_freed = reasons[same_box(study.tree, hidden, after)] is none
  if is_freed and hides_nothing(study, after, reasons) { repair } else { none }
}

// The move for a crowded branch. The situations are run again, and the branch has to get a turn
// without taking all of another box's.
pub fn make_room(project: Project, study: Study, branch: Size, above: Size) -> Repair? {
  repair = Repair.raise(branch, above)
  after = repair.applied_to(project.outline).tree()
  if not hides_nothing(study, after, reach.unreachable(after)) { return none }
  replays = project.situations.map(situation => run.play(after, situation.worlds()))
  for at in 0..study.tree.count() {
    moved = same_box(study.tree, at, after)
    needs_a_turn = at == branch or study.trials.any(trial => trial.run.lights(at))
    if needs_a_turn and not replays.any(replay => replay.lights(moved)) { return none }
  }

  repair
}

// Raising a branch that can't fail would only hide its rival instead. So a move mustn't make any
// box unreachable that isn't already.
fn hides_nothing(study: Study, after: Tree, reasons: [Reason?]) -> Bool {
  for at, reason in reasons {
    if reason is not none and study.reasons[same_box(after, at, study.tree)] is none {
      return false
    }
  }

  true
}

// Where a box of one tree is in another.
fn same_box(from: Tree, at: Size, to: Tree) -> Size {
  to.find(from.nodes[at].id) else panic("a repair keeps every box")
}

// Looks for a sequence that stops these two actions from dithering if it commits.
pub fn steady(project: Project, tree: Tree, situation: Size, dither: Dither) -> Repair? {
  for at, node in tree.nodes {
    is_involved = tree.is_within(dither.first, at) or tree.is_within(dither.second, at)
    if node.kind != :sequence(false) or not is_involved { continue }
    after = Repair.commit(at).applied_to(project.outline).tree()
    replay = turns.of(run.play(after, project.situations[situation].worlds()))
    if not turns.dithers(after, replay).any(other => other.pair() == dither.pair()) {
      return :commit(at)
    }
  }

  none
}
