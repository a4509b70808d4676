// Finds the actions that never ran because an earlier step's effects made their sequence fail.
import ./conditions { World }
import ./levels
import ./project { Fact, Project, facts_have_their_own_ids }
import ./run { Run }
import ./sightings { Sighting }
import ./tick { Tick, is_lawful_tick, is_possible, start_of }
import ./tree { Tree }

// `action` would have run at `sighting`. But `culprit` had just finished, and its effects made
// `sequence` fail at `test`.
pub data CutOff { action: Size, culprit: Size, sequence: Size, test: Size, sighting: Sighting }

// The first time that each of the unexplained actions is cut off, if it ever is.
pub fn find(project: Project, tree: Tree, runs: [Run], unexplained: [Size]) -> List<CutOff> {
  proved require runs.size == project.situations.size and run.are_lawful(tree, runs)

  // What's reported is true, and is about an action that would be untried.
  claim every cut in result {
    unexplained.has(cut.action) and is_true_cut(project, tree, runs, cut)
  }

  // None is missed, and each is reported once, on the earliest tick of its first situation.
  claim every cut: CutOff {
    if unexplained.has(cut.action) and is_true_cut(project, tree, runs, cut) {
      is_reported_by_then(result, cut)
    }
  }

  claim result.all_distinct(cut => cut.action)

  var found = List<CutOff>()
  for situation, played in runs {
    invariant every cut in found { cut.sighting.situation < situation }
    invariant every cut: CutOff {
      if cut.sighting.situation < situation
          and unexplained.has(cut.action)
          and is_true_cut(project, tree, runs, cut) {
        is_reported_by_then(found, cut)
      }
    }

    painting = project.situations[situation].worlds()
    for now in 1..played.ticks.size {
      spec here = Sighting { situation, tick: now }

      invariant every cut in found { cut.sighting.is_before(here) }
      invariant every cut: CutOff {
        if cut.sighting.is_before(here)
            and unexplained.has(cut.action)
            and is_true_cut(project, tree, runs, cut) {
          is_reported_by_then(found, cut)
        }
      }

      (last, tick) = (played.ticks[now - 1], played.ticks[now])
      if last.finished() is none or not has_a_test_turned(tree, last, tick) { continue }
      spared = run.without_effects(tree, project.facts, painting, now, last)
      cut = cut_on(tree, last, tick, spared, Sighting { situation, tick: now }) else continue
      is_first = found.all(earlier => earlier.action != cut.action)
      if is_first and unexplained.has(cut.action) { found.push(cut) }
    }
  }

  found
}

// Few ticks have a test that passed on the last one and fails now, so few are worked out twice.
fn has_a_test_turned(tree: Tree, last: Tick, tick: Tick) -> Bool {
  claim result == any at in 0..tree.count() { has_turned(last, tick, at) }

  for at in 0..tree.count() {
    if has_turned(last, tick, at) { return true }
  }

  false
}

fn has_turned(last: Tick, tick: Tick, at: Size) -> Bool {
  last.statuses.get(at) == :passed and tick.statuses.get(at) == :failed
}

// `spared` is how `tick` would have gone without the effects of the action that finished on `last`.
fn cut_on(tree: Tree, last: Tick, tick: Tick, spared: Tick, sighting: Sighting) -> CutOff? {
  proved require is_possible(tree, tick)
  claim if result is some(cut) {
    cut.sighting == sighting and is_cut_off(tree, last, tick, spared, cut)
  }

  claim every cut: CutOff {
    if is_cut_off(tree, last, tick, spared, cut) { result?.action == cut.action }
  }

  (culprit, action) = (try last.finished(), try spared.action)
  for test, node in tree.nodes {
    (:test(condition), some(sequence)) = (node.kind, node.parent) else continue
    if not has_turned(last, tick, test) or not condition.holds(spared.world) { continue }
    is_under_way = tree.kind(sequence) is :sequence(_) and last.statuses[sequence] == :running
    if is_under_way and tree.is_within(culprit, sequence) and tree.is_within(action, sequence) {
      return CutOff { action, culprit, sequence, test, sighting }
    }
  }

  none
}

spec fn is_true_cut(project: Project, tree: Tree, runs: [Run], cut: CutOff) -> Bool {
  (situation, now) = (cut.sighting.situation, cut.sighting.tick)
  if not situation < runs.size == project.situations.size { return false }
  ticks = runs[situation].ticks
  if not 0 < now < ticks.size { return false }
  (last, tick) = (ticks[now - 1], ticks[now])
  painting = project.situations[situation].worlds()
  fails_under_way(tree, last, tick, cut)
    and is_cut_off(
      tree,
      last,
      tick,
      run.without_effects(tree, project.facts, painting, now, last),
      cut,
    )
}

// The action would have run without the effects, and the test would have held.
spec fn is_cut_off(tree: Tree, last: Tick, tick: Tick, spared: Tick, cut: CutOff) -> Bool {
  fails_under_way(tree, last, tick, cut)
    and spared.action == cut.action
    and tree.kind(cut.test) is :test(condition)
    and condition.holds(spared.world)
}

// The culprit has just finished, and a sequence around it and the action, which is under way, fails
// at a test of its own that it had passed.
spec fn fails_under_way(tree: Tree, last: Tick, tick: Tick, cut: CutOff) -> Bool {
  last.action == cut.culprit
    and last.statuses.get(cut.culprit) == :finished
    and cut.test < tree.count()
    and tree.parent(cut.test) == cut.sequence
    and tree.kind(cut.sequence) is :sequence(_)
    and tree.encloses(cut.sequence, cut.culprit)
    and tree.encloses(cut.sequence, cut.action)
    and last.statuses.get(cut.sequence) == :running
    and tick.statuses.get(cut.sequence) == :failed
    and last.statuses.get(cut.test) == :passed
    and tick.statuses.get(cut.test) == :failed
}

// Whether its action is reported as cut off, on this tick or an earlier one.
spec fn is_reported_by_then(found: [CutOff], cut: CutOff) -> Bool {
  any first in found {
    first.action == cut.action and not cut.sighting.is_before(first.sighting)
  }
}

// No action is blamed unless it has an effect on the very fact that the test checks. So a project
// with no effects has nothing that's cut off.
pub proof fn the_culprit_changes_what_is_tested(
  made: Project,
  tree: Tree,
  painting: List<World>,
  cut: CutOff,
  fact: Fact,
) {
  spec now = cut.sighting.tick

  require 0 < now < painting.size and cut.test < tree.count()
  require made.facts.has(fact) and tree.kind(cut.test).condition()?.fact == fact.id

  claim if run.play(tree, made.facts, painting) returns played {
    (last, tick) = (played.ticks[now - 1], played.ticks[now])
    if run.without_effects(tree, made.facts, painting, now, last) returns spared {
      if is_cut_off(tree, last, tick, spared, cut) { levels.changes(tree, cut.culprit, fact.id) }
    }
  }

  facts_have_their_own_ids(made)
  if run.play(tree, made.facts, painting) returns played {
    prove levels.has_its_levels(tree, made.facts, painting, played.ticks, now)
    prove is_lawful_tick(tree, start_of(tree, played.ticks, now), played.ticks[now])
  }
}
