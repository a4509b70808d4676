// Finds the actions that never ran because an earlier step's effects made their sequence fail.
import ./conditions { World }
import ./project { Fact, Project }
import ./run { Run, Tick }
import ./tree { Tree }

// `action` would have run on `tick` of the run `situation`. But `culprit` had just finished, and
// its effects made `sequence` fail at `test`.
pub data CutOff {
  action: Size,
  culprit: Size,
  sequence: Size,
  test: Size,
  situation: Size,
  tick: Size,
}

// The first time that each of the untried actions is cut off, if it ever is.
pub fn find(project: Project, tree: Tree, runs: [Run], untried: [Size]) -> List<CutOff> {
  var found = List<CutOff>()
  for situation, played in runs {
    painting = project.situations[situation].worlds()
    for now in 1..played.ticks.size {
      cut = cut_on(tree, project.facts, painting, played.ticks, situation, now) else continue
      is_first = found.all(earlier => earlier.action != cut.action)
      if is_first and untried.has(cut.action) { found.push(cut) }
    }
  }

  found
}

fn cut_on(
  tree: Tree,
  facts: [Fact],
  painting: [World],
  ticks: [Tick],
  situation: Size,
  now: Size,
) -> CutOff? {
  last = ticks[now - 1]
  culprit = try last.finished()
  for test, node in tree.nodes {
    if last.statuses[test] != :passed or ticks[now].statuses[test] != :failed { continue }
    (:test(condition), some(sequence)) = (node.kind, node.parent) else continue
    if tree.kind(sequence) == :priority or last.statuses[sequence] != :running { continue }
    spared = run.without_effects(tree, facts, painting, now, last)
    action = spared.action else continue
    if condition.holds(spared.world) and tree.is_within(action, sequence) {
      return CutOff { action, culprit, sequence, test, situation, tick: now }
    }
  }

  none
}
