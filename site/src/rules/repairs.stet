// Edits that mend a problem. Each is tried on a copy first, and is only offered if it helps.
import ./events { has_a_true_log }
import ./outline { Outline, Row }
import ./project { Project }
import ./reach { Reason }
import ./rewire
import ./run { Run }
import ./study { Study, play_all }
import ./tree { NodeId, Tree }
import ./turns { Dither }

pub type Repair = raise(branch: Size, above: Size) | commit(sequence: Size)

pub fn Repair.applied_to(self, outline: Outline) -> Outline {
  // Committing changes only what its button says. A test asks the same of a move.
  claim if self is :commit(sequence) { commits_only(outline.rows, result.rows, sequence) }

  var repaired = copy outline
  match self {
    :commit(sequence) => repaired.rows[sequence].kind = :sequence(true)
    :raise(branch, above) => {
      place =
        rewire.beside(outline.tree(), outline.rows[above].id, 0) else panic("a rival has a group")
      repaired = rewire.move(outline, outline.rows[branch].id, place) else panic("they're siblings")
    }
  }

  repaired
}

// The move for the unreachable box `hidden`. That problem lies in the tree alone, and no situation
// need call for the box, so the move is judged by the tree alone.
pub fn free(project: Project, study: Study, hidden: Size, branch: Size, above: Size) -> Repair? {
  claim result is none or result == Repair.raise(branch, above)
  claim if outcome(project, :raise(branch, above)) returns next {
    (result is not none) == frees(study, next, hidden)
  }

  repair = Repair.raise(branch, above)
  after = repair.applied_to(project.outline).tree()
  reasons = reach.unreachable(after)
  is_freed = reasons[same_box(study.tree, hidden, after)] is none
  if is_freed and hides_nothing(study, after, reasons) { repair } else { none }
}

// The move for a crowded branch. The situations are run again, and the branch has to get a turn
// without taking all of another box's.
pub fn make_room(project: Project, study: Study, branch: Size, above: Size) -> Repair? {
  require branch < study.tree.count()
  claim result is none or result == Repair.raise(branch, above)
  claim if outcome(project, :raise(branch, above)) returns next {
    (result is not none) == gives_a_turn(study, next, branch)
  }

  repair = Repair.raise(branch, above)
  after = repair.applied_to(project.outline).tree()
  if not hides_nothing(study, after, reach.unreachable(after)) { return none }
  replays = play_all(project, after)
  if starves_nothing(study, after, replays, branch) { repair } else { none }
}

// Committing, for an action that's cut off. It has to get a turn without taking all of another
// box's.
pub fn see_through(project: Project, study: Study, sequence: Size, action: Size) -> Repair? {
  require action < study.tree.count()
  claim result is none or result == Repair.commit(sequence)
  claim if outcome(project, :commit(sequence)) returns next {
    (result is not none) == lets_it_run(study, next, action)
  }

  repair = Repair.commit(sequence)
  after = repair.applied_to(project.outline).tree()
  replays = play_all(project, after)
  if starves_nothing(study, after, replays, action) { repair } else { none }
}

fn starves_nothing(study: Study, after: Tree, replays: [Run], branch: Size) -> Bool {
  claim result == all_get_a_turn(study, after, replays, branch)

  for at in 0..study.tree.count() {
    moved = same_box(study.tree, at, after)
    if (at == branch or study.has_run(at)) and not replays.any(replay => replay.lights(moved)) {
      return false
    }
  }

  true
}

// Raising a branch that can't fail would only hide its rival instead. So a move mustn't make any
// box unreachable that isn't already.
fn hides_nothing(study: Study, after: Tree, reasons: [Reason?]) -> Bool {
  require reasons.size == after.count()
  claim result == hides_no_more(study, after, reasons)

  for at, reason in reasons {
    if reason is not none and study.reasons[same_box(after, at, study.tree)] is none {
      return false
    }
  }

  true
}

// Where a box of one tree is in another.
fn same_box(from: Tree, at: Size, to: Tree) -> Size {
  to.find(from.nodes[at].id) else panic("a repair keeps every box")
}

// Looks for a sequence that stops a spell's two rivals from dithering if it commits.
pub fn steady(project: Project, study: Study, situation: Size, dither: Dither) -> Repair? {
  claim if result is some(repair) {
    repair is :commit(at)
      and might_steady(study.tree, dither, at)
      and if outcome(project, repair) returns next { calms(study, next, dither) }
  }

  claim every at in 0..study.tree.count() {
    if result is none and might_steady(study.tree, dither, at) {
      if outcome(project, :commit(at)) returns next { not calms(study, next, dither) }
    }
  }

  for at, node in study.tree.nodes {
    is_involved = dither.actions.any(action => study.tree.is_within(action, at))
    if node.kind != :sequence(false) or not is_involved { continue }
    if committing_helps(project, study, situation, dither, at) { return :commit(at) }
  }

  none
}

fn committing_helps(
  project: Project,
  study: Study,
  situation: Size,
  dither: Dither,
  sequence: Size,
) -> Bool {
  claim if outcome(project, :commit(sequence)) returns next { result == calms(study, next, dither) }

  // Most sequences fail in the spell's own situation, which saves running the others.
  after = Repair.commit(sequence).applied_to(project.outline).tree()
  if still_dithers(
    after,
    run.play(after, project.facts, project.situations[situation].worlds()),
    dither,
  ) {
    return false
  }

  replays = play_all(project, after)
  prove if outcome(project, :commit(sequence)) returns next { is_study_of(next, after, replays) }
  calms_all(study, after, replays, dither)
}

fn calms_all(study: Study, after: Tree, replays: [Run], dither: Dither) -> Bool {
  proved require every replay in replays { has_a_true_log(replay) }
  claim every next: Study {
    if is_study_of(next, after, replays) { result == calms(study, next, dither) }
  }

  not replays.any(replay => still_dithers(after, replay, dither))
    and starves_nothing(study, after, replays, dither.first)
}

fn still_dithers(after: Tree, replay: Run, dither: Dither) -> Bool {
  proved require has_a_true_log(replay)
  claim result != spares(turns.dithers(after, turns.of(replay)), dither)

  turns.dithers(after, turns.of(replay)).any(other => other.pair() == dither.pair())
}

// What the page works out once the member has taken a repair. The claims are about this.
pub fn outcome(project: Project, repair: Repair) -> Study {
  study.of(Project { ..project, outline: repair.applied_to(project.outline) })
}

spec fn commits_only(before: [Row], after: [Row], sequence: Size) -> Bool {
  sequence < before.size and after.size == before.size and every at, row in before {
    after[at] == if at == sequence { Row { ..row, kind: :sequence(true) } } else { row }
  }
}

// The box is no longer called unreachable, and no other has come to be.
pub spec fn frees(before: Study, after: Study, hidden: Size) -> Bool {
  hidden < before.tree.count()
    and is_clear(after, before.tree.nodes[hidden].id)
    and hides_no_more(before, after.tree, after.reasons)
}

// The branch runs, so does every box that ran before, and none has come to be called unreachable.
pub spec fn gives_a_turn(before: Study, after: Study, branch: Size) -> Bool {
  branch < before.tree.count()
    and hides_no_more(before, after.tree, after.reasons)
    and all_get_a_turn(before, after.tree, after.trials.map(trial => trial.run), branch)
}

// The action runs, and so does every box that ran before.
pub spec fn lets_it_run(before: Study, after: Study, action: Size) -> Bool {
  action < before.tree.count()
    and all_get_a_turn(before, after.tree, after.trials.map(trial => trial.run), action)
}

spec fn all_get_a_turn(before: Study, after: Tree, runs: [Run], branch: Size) -> Bool {
  every at in 0..before.tree.count() { gets_its_turn(before, after, runs, branch, at) }
}

spec fn gets_its_turn(before: Study, after: Tree, runs: [Run], branch: Size, at: Size) -> Bool {
  require at < before.tree.count()

  has_run = any trial in before.trials { run.is_ever_lit(trial.run, at) }
  if at == branch or has_run {
    after.find(before.tree.nodes[at].id) is some(moved)
      and any played in runs { run.is_ever_lit(played, moved) }
  }
}

// The two rivals have no spell left in any situation, and every box that ran before still does.
// Committing moves no box.
pub spec fn calms(before: Study, after: Study, dither: Dither) -> Bool {
  all_get_a_turn(before, after.tree, after.trials.map(trial => trial.run), dither.first)
    and every trial in after.trials { spares(trial.dithers, dither) }
}

spec fn is_study_of(study: Study, tree: Tree, runs: [Run]) -> Bool {
  study.tree == tree
    and identical(study.trials.map(trial => trial.run), runs)
    and every it in study.trials {
      has_a_true_log(it.run) and it.dithers == turns.dithers(tree, turns.of(it.run))
    }
}

spec fn spares(spells: [Dither], dither: Dither) -> Bool {
  every other in spells {
    (other.first, other.second) != (dither.first, dither.second)
      and (other.second, other.first) != (dither.first, dither.second)
  }
}

spec fn might_steady(tree: Tree, dither: Dither, at: Size) -> Bool {
  at < tree.count()
    and tree.kind(at) == :sequence(false)
    and any action in dither.actions { tree.encloses(at, action) }
}

spec fn hides_no_more(before: Study, after: Tree, reasons: [Reason?]) -> Bool {
  reasons.size == after.count()
    and every at, reason in reasons { reason is none or is_flagged(before, after.nodes[at].id) }
}

spec fn is_clear(study: Study, id: NodeId) -> Bool {
  study.tree.find(id) is some(at) and at < study.reasons.size and study.reasons[at] is none
}

spec fn is_flagged(study: Study, id: NodeId) -> Bool {
  study.tree.find(id) is some(at) and at < study.reasons.size and study.reasons[at] is not none
}
