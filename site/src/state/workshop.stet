// The project that's open, its history, and all that follows from it.
import extra/undo
import ../rules/examples { Example }
import ../rules/findings
import ../rules/layout
import ../rules/project { Project }
import ../rules/study

pub var project = Example.guard.project()

var history = undo.History<Project>.new(max_steps: 200)

// Names the burst of typing or the stroke that the latest change was part of.
var open_gesture: Text? = none

pub live analysis = study.of(@project)
pub live tree = @analysis.tree
pub live titles = @analysis.titles
pub live placement = layout.of(@tree, @titles)
pub live report = findings.of(@project, @analysis)
pub live problem_count = @report.count(finding => finding.topic.is_problem)
pub live can_undo = @history.can_undo()
pub live can_redo = @history.can_redo()

// Changes in a row that name the same gesture are undone together.
pub fn change(make_change: fn(edit Project), gesture: Text? = none) {
  var changed = copy @project
  make_change(edit changed)
  if changed == @project { return }
  if gesture is none or gesture != @open_gesture { @history.record(@project) }
  @open_gesture = gesture
  @project = changed
}

pub fn end_gesture() { @open_gesture = none }

pub fn take_back() {
  end_gesture()
  @history.undo(edit @project)
}

pub fn redo() {
  end_gesture()
  @history.redo(edit @project)
}
