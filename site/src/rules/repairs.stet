// Edits that mend a problem. Each is tried on a copy first, and is only offered if it helps.
import ./outline { Outline }
import ./project { Project }
import ./reach
import ./rewire
import ./run
import ./study { Study }
import ./tree { Tree }
import ./turns { Dither }

pub type Repair = raise(branch: Size, above: Size) | commit(sequence: Size)

pub fn Repair.applied_to(self, outline: Outline) -> Outline {
  var repaired = copy outline
  match self {
    :commit(sequence) => repaired.rows[sequence].kind = :sequence(true)
    :raise(branch, above) => {
      place =
        rewire.beside(outline.tree(), outline.rows[above].id, 0) else panic("a rival has a group")
      repaired = rewire.move(outline, outline.rows[branch].id, place) else panic("they're siblings")
    }
  }

  repaired
}

// Raising a branch that can't fail would only hide its rival instead. So the move mustn't make any
// box unreachable that isn't already.
pub fn raise(project: Project, study: Study, branch: Size, above: Size) -> Repair? {
  repair = Repair.raise(branch, above)
  after = repair.applied_to(project.outline).tree()
  for at, reason in reach.unreachable(after) {
    was_at = try study.tree.find(after.nodes[at].id)
    if reason is not none and study.reasons[was_at] is none { return none }
  }

  repair
}

// Looks for a sequence that stops these two actions from dithering if it commits.
pub fn steady(project: Project, tree: Tree, situation: Size, dither: Dither) -> Repair? {
  for at, node in tree.nodes {
    is_involved = tree.is_within(dither.first, at) or tree.is_within(dither.second, at)
    if node.kind != :sequence(false) or not is_involved { continue }
    after = Repair.commit(at).applied_to(project.outline).tree()
    replay = turns.of(run.play(after, project.situations[situation].worlds()))
    if not turns.dithers(after, replay).any(other => other.pair() == dither.pair()) {
      return :commit(at)
    }
  }

  none
}
