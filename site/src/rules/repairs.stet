// Edits that mend a problem. Each is tried on a copy first, and is only offered if it helps. Each
// of the report's topics has a function here that offers its repair, such as `for_crowded`, and a
// spec function that says what helping means, such as `mends_crowded`.
import ./events { has_a_true_log }
import ./outline { Outline, Row }
import ./project { Project }
import ./reach { Reason }
import ./rewire
import ./run { Run }
import ./study { Study, play_all }
import ./tree { NodeId, Tree }
import ./turns { Dither }

pub type Repair = move(branch: Size, above: Size) | commit(sequence: Size)

pub fn Repair.applied_to(self, outline: Outline) -> Outline {
  // Committing changes only what its button says. A test asks the same of a move.
  claim if self is :commit(sequence) { commits_only(outline.rows, result.rows, sequence) }

  var repaired = copy outline
  match self {
    :commit(sequence) => repaired.rows[sequence].kind = :sequence(true)
    :move(branch, above) => {
      place =
        rewire.beside(outline.tree(), outline.rows[above].id, 0) else panic("a rival has a group")
      repaired = rewire.move(outline, outline.rows[branch].id, place) else panic("they're siblings")
    }
  }

  repaired
}

// The move for the unreachable box `hidden`. That problem lies in the tree alone, and no situation
// need call for the box, so the move is judged by the tree alone.
pub fn for_unreachable(
  project: Project,
  study: Study,
  hidden: Size,
  branch: Size,
  above: Size,
) -> Repair? {
  claim result is none or result == Repair.move(branch, above)
  claim if outcome(project, :move(branch, above)) returns next {
    (result is not none) == mends_unreachable(study, next, hidden)
  }

  repair = Repair.move(branch, above)
  after = repair.applied_to(project.outline).tree()
  reasons = reach.unreachable(after)
  is_freed = reasons[same_box(study.tree, hidden, after)] is none
  if is_freed and hides_nothing(study, after, reasons) { repair } else { none }
}

pub fn for_crowded(project: Project, study: Study, branch: Size, above: Size) -> Repair? {
  require branch < study.tree.count()
  claim result is none or result == Repair.move(branch, above)
  claim if outcome(project, :move(branch, above)) returns next {
    (result is not none) == mends_crowded(study, next, branch)
  }

  repair = Repair.move(branch, above)
  after = repair.applied_to(project.outline).tree()
  if not hides_nothing(study, after, reach.unreachable(after)) { return none }
  if lets_it_run(project, study, after, branch) { repair } else { none }
}

pub fn for_cut_off(project: Project, study: Study, sequence: Size, action: Size) -> Repair? {
  require action < study.tree.count()
  claim result is none or result == Repair.commit(sequence)
  claim if outcome(project, :commit(sequence)) returns next {
    (result is not none) == mends_cut_off(study, next, action)
  }

  repair = Repair.commit(sequence)
  after = repair.applied_to(project.outline).tree()
  if lets_it_run(project, study, after, action) { repair } else { none }
}

// Looks for a sequence that stops a spell's two rivals from dithering if it commits.
pub fn for_dithering(project: Project, study: Study, situation: Size, dither: Dither) -> Repair? {
  claim if result is some(repair) {
    repair is :commit(at)
      and could_commit_for(study.tree, dither, at)
      and if outcome(project, repair) returns next { mends_dithering(study, next, dither) }
  }

  claim every at in 0..study.tree.count() {
    if result is none and could_commit_for(study.tree, dither, at) {
      if outcome(project, :commit(at)) returns next { not mends_dithering(study, next, dither) }
    }
  }

  for at, node in study.tree.nodes {
    is_involved = dither.actions.any(action => study.tree.is_within(action, at))
    if node.kind != :sequence(false) or not is_involved { continue }
    if committing_helps(project, study, situation, dither, at) { return :commit(at) }
  }

  none
}

fn committing_helps(
  project: Project,
  study: Study,
  situation: Size,
  dither: Dither,
  sequence: Size,
) -> Bool {
  claim if outcome(project, :commit(sequence)) returns next {
    result == mends_dithering(study, next, dither)
  }

  // Most sequences fail in the spell's own situation, which saves running the others.
  after = Repair.commit(sequence).applied_to(project.outline).tree()
  if still_dithers(
    after,
    run.play(after, project.facts, project.situations[situation].worlds()),
    dither,
  ) {
    return false
  }

  replays = play_all(project, after)
  ends_the_dithering(study, after, replays, dither)
}

fn ends_the_dithering(study: Study, after: Tree, replays: [Run], dither: Dither) -> Bool {
  proved require every replay in replays { has_a_true_log(replay) }
  claim every next: Study {
    if is_study_of(next, after, replays) { result == mends_dithering(study, next, dither) }
  }

  not replays.any(replay => still_dithers(after, replay, dither))
    and starves_nothing(study, after, replays)
}

fn still_dithers(after: Tree, replay: Run, dither: Dither) -> Bool {
  proved require has_a_true_log(replay)
  claim result != has_no_spell_of(turns.dithers(after, turns.of(replay)), dither)

  turns.dithers(after, turns.of(replay)).any(other => other.pair() == dither.pair())
}

// Runs the situations again. A box that never ran has to, and so does every box that did.
fn lets_it_run(project: Project, study: Study, after: Tree, at: Size) -> Bool {
  require at < study.tree.count()

  replays = play_all(project, after)
  is_replayed(study, after, replays, at) and starves_nothing(study, after, replays)
}

fn starves_nothing(study: Study, after: Tree, replays: [Run]) -> Bool {
  claim result == starves_no_more(study, after, replays)

  for at in 0..study.tree.count() {
    if study.has_run(at) and not is_replayed(study, after, replays, at) { return false }
  }

  true
}

// Whether a box runs in any of the repaired tree's runs.
fn is_replayed(study: Study, after: Tree, replays: [Run], at: Size) -> Bool {
  require at < study.tree.count()
  claim result == is_lit_after(study, after, replays, at)

  moved = same_box(study.tree, at, after)
  replays.any(replay => replay.lights(moved))
}

// Moving up a branch that can't fail would only hide its rival instead. So a move mustn't make any
// box unreachable that isn't already.
fn hides_nothing(study: Study, after: Tree, reasons: [Reason?]) -> Bool {
  require reasons.size == after.count()
  claim result == hides_no_more(study, after, reasons)

  for at, reason in reasons {
    if reason is not none and study.reasons[same_box(after, at, study.tree)] is none {
      return false
    }
  }

  true
}

// Where a box of one tree is in another.
fn same_box(from: Tree, at: Size, to: Tree) -> Size {
  to.find(from.nodes[at].id) else panic("a repair keeps every box")
}

// What the page works out once the member has taken a repair. The claims are about this.
pub fn outcome(project: Project, repair: Repair) -> Study {
  study.of(Project { ..project, outline: repair.applied_to(project.outline) })
}

// A spell's first rival has run, so a repair that starves nothing never ends a spell by silencing
// it.
pub proof fn a_rival_has_run(project: Project, situation: Size, dither: Dither) {
  require situation < project.situations.size
  claim if study.of(project) returns before {
    if before.trials[situation].dithers.has(dither) { was_lit(before, dither.first) }
  }

  if study.of(project) returns before and before.trials[situation].dithers.has(dither) {
    trial = before.trials[situation]
    painting = project.situations[situation].worlds()
    ticks = trial.run.ticks

    // The first switch leaves a turn of that rival's, which was lit when it started.
    prove any turn in trial.turns { before.tree.encloses(dither.first, turn.action) }
    prove every turn in trial.turns {
      turn.start < ticks.size and ticks[turn.start].action == turn.action
    }

    run.the_running_branch_is_lit(before.tree, project.facts, painting, dither.first)
    prove run.is_ever_lit(trial.run, dither.first)
  }
}

spec fn commits_only(before: [Row], after: [Row], sequence: Size) -> Bool {
  sequence < before.size and after.size == before.size and every at, row in before {
    after[at] == if at == sequence { Row { ..row, kind: :sequence(true) } } else { row }
  }
}

// The box is no longer called unreachable, and no other has come to be.
pub spec fn mends_unreachable(before: Study, after: Study, hidden: Size) -> Bool {
  hidden < before.tree.count()
    and is_clear(after, before.tree.nodes[hidden].id)
    and hides_no_more(before, after.tree, after.reasons)
}

// The branch runs, so does every box that ran before, and none has come to be called unreachable.
pub spec fn mends_crowded(before: Study, after: Study, branch: Size) -> Bool {
  runs_with_the_rest(before, after, branch) and hides_no_more(before, after.tree, after.reasons)
}

// The action runs, and so does every box that ran before.
pub spec fn mends_cut_off(before: Study, after: Study, action: Size) -> Bool {
  runs_with_the_rest(before, after, action)
}

// The two rivals have no spell left in any situation, and every box that ran before still does.
// Committing moves no box.
pub spec fn mends_dithering(before: Study, after: Study, dither: Dither) -> Bool {
  starves_no_more(before, after.tree, after.trials.map(trial => trial.run))
    and every trial in after.trials { has_no_spell_of(trial.dithers, dither) }
}

spec fn runs_with_the_rest(before: Study, after: Study, at: Size) -> Bool {
  runs = after.trials.map(trial => trial.run)
  at < before.tree.count()
    and is_lit_after(before, after.tree, runs, at)
    and starves_no_more(before, after.tree, runs)
}

spec fn starves_no_more(before: Study, after: Tree, runs: [Run]) -> Bool {
  every at in 0..before.tree.count() {
    if was_lit(before, at) { is_lit_after(before, after, runs, at) }
  }
}

spec fn was_lit(before: Study, at: Size) -> Bool {
  any trial in before.trials { run.is_ever_lit(trial.run, at) }
}

spec fn is_lit_after(before: Study, after: Tree, runs: [Run], at: Size) -> Bool {
  require at < before.tree.count()

  after.find(before.tree.nodes[at].id) is some(moved)
    and any played in runs { run.is_ever_lit(played, moved) }
}

spec fn is_study_of(study: Study, tree: Tree, runs: [Run]) -> Bool {
  study.tree == tree
    and identical(study.trials.map(trial => trial.run), runs)
    and every it in study.trials {
      has_a_true_log(it.run) and it.dithers == turns.dithers(tree, turns.of(it.run))
    }
}

spec fn has_no_spell_of(spells: [Dither], dither: Dither) -> Bool {
  every other in spells {
    (other.first, other.second) != (dither.first, dither.second)
      and (other.second, other.first) != (dither.first, dither.second)
  }
}

spec fn could_commit_for(tree: Tree, dither: Dither, at: Size) -> Bool {
  at < tree.count()
    and tree.kind(at) == :sequence(false)
    and any action in dither.actions { tree.encloses(at, action) }
}

spec fn hides_no_more(before: Study, after: Tree, reasons: [Reason?]) -> Bool {
  reasons.size == after.count()
    and every at, reason in reasons { reason is none or is_flagged(before, after.nodes[at].id) }
}

spec fn is_clear(study: Study, id: NodeId) -> Bool {
  study.tree.find(id) is some(at) and at < study.reasons.size and study.reasons[at] is none
}

spec fn is_flagged(study: Study, id: NodeId) -> Bool {
  study.tree.find(id) is some(at) and at < study.reasons.size and study.reasons[at] is not none
}
