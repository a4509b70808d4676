// The project that's open, its history, and all that follows from it.
import storage
import extra/undo
import widgets/toasts
import ../rules/examples { Example }
import ../rules/findings
import ../rules/layout
import ../rules/project { Project }
import ../rules/study
import ../rules/words

// Undo would erase what another tab has done, so a change from there clears the history.
live saved = storage.slot("project", Example.guard.project(), on.outside_change: forget_history())

var history = undo.History<Project>.new(max_steps: 200)

// Names the burst of typing or the stroke that the latest change was part of.
var open_gesture: Text? = none

pub live project = @saved.value
pub live is_save_unreadable = @saved.is_unreadable
pub live analysis = study.of(@project)
pub live tree = @analysis.tree
pub live titles = @analysis.titles
pub live small_print = @tree.nodes.map(node => words.small_print(@project, node))
live notes = @small_print.map(it => it.notes)
pub live placement = layout.of(@tree, @titles, @notes)
pub live report = findings.of(@project, @analysis)
pub live problem_count = @report.count(finding => finding.topic.is_problem)
pub live can_undo = @history.can_undo()
pub live can_redo = @history.can_redo()

// Changes in a row that name the same gesture are undone together.
pub fn change(make_change: fn(edit Project), gesture: Text? = none) {
  if had_to_catch_up() { return }
  var changed = copy @project
  make_change(edit changed)
  if changed == @project { return }
  if gesture is none or gesture != @open_gesture { @history.record(@project) }
  @open_gesture = gesture
  @saved.set(changed)
}

pub fn end_gesture() { @open_gesture = none }

pub fn take_back() {
  if had_to_catch_up() { return }
  end_gesture()
  var earlier = copy @project
  if @history.undo(edit earlier) { @saved.set(earlier) }
}

pub fn redo() {
  if had_to_catch_up() { return }
  end_gesture()
  var later = copy @project
  if @history.redo(edit later) { @saved.set(later) }
}

// A tab that the browser had frozen hasn't heard what the others saved, and would save over it.
fn had_to_catch_up() -> Bool {
  shown = copy @project
  @saved.read_again()
  if @project == shown { return false }
  toasts.show("Another tab had changed this creature. This is the latest, so try again.")
  true
}

fn forget_history() {
  end_gesture()
  @history.clear()
}
