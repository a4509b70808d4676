// The project that's open, and all that follows from it.
import ../rules/examples { Example }
import ../rules/layout
import ../rules/study

pub var project = Example.guard.project()

pub live analysis = study.of(@project)
pub live tree = @analysis.tree
pub live titles = @analysis.titles
pub live placement = layout.of(@tree, @titles)
