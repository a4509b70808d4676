import random
import ./conditions { Condition, World }
import ./outline { Outline, Row }
import ./rewire { Place }
import ./sketches {
  drawn_outline, drawn_worlds, fact_of, gauges, grouped, neighbors, tree_of, with_cooldowns,
  worlds_of,
}
import ./tree { Kind, NodeId }

const villager = "? .> ..a>=1 ..Eat:1 .> ..b>=1 ..Greet:1 .Walk:1"

fn neglect_in(sketch: Str, situations: [Str]) -> Neglect {
  tree = tree_of(sketch)
  find(
    tree,
    reach.unreachable(tree),
    situations.map(tracks => run.play(tree, gauges, worlds_of(tracks))),
  )
}

test "a branch that's ready but always outranked is crowded out" {
  found = neglect_in(villager, ["0000 0000", "0111 0011"])
  expect found.crowded == [
    Crowded {
      branch: 4,
      rivals: [1],
      ticks_ready: 2,
      sighting: Sighting { situation: 1, tick: 2 },
    },
  ]
  expect found.unexplained == []
}

test "one run in any situation clears it" {
  expect neglect_in(villager, ["0111 0011", "00 01"]) == Neglect { crowded: [], unexplained: [] }
}

test "a branch that was never ready is left unexplained" {
  expect neglect_in(villager, ["01 00"]) == Neglect { crowded: [], unexplained: [6] }
}

test "what's inside a crowded branch isn't reported again" {
  found = neglect_in("? .> ..a>=1 ..Eat:1 .? ..> ...b>=1 ...Greet:1 ..Walk:1", ["11 01"])
  expect found.crowded.map(it => it.branch) == [4] and found.unexplained == []
}

test "a branch isn't ready before its sequence gets to it, or after it has moved on" {
  before = "? .> ..a>=1 ..Fight:1 .> ..Walk:2 ..? ...Greet:1"
  expect neglect_in(before, ["011"]) == Neglect { crowded: [], unexplained: [7] }
  expect neglect_in(before, ["0011"]).crowded == [
    Crowded {
      branch: 7,
      rivals: [1],
      ticks_ready: 1,
      sighting: Sighting { situation: 0, tick: 2 },
    },
  ]
  after = "? .> ..a>=1 ..Fight:1 .> ..? ...> ....b>=1 ....Greet:1 ...Nod:1 ..Walk:2"
  expect neglect_in(after, ["01 01"]) == Neglect { crowded: [], unexplained: [8, 10] }
}

test "nothing inside a sequence is ready while that's cooling down" {
  sketch = "? .> ..a>=1 ..Fight:1 .>:2 ..? ...> ....b>=1 ....Greet:1 ...Nod:1 .Walk:1"
  expect neglect_in(sketch, ["0010 0110"]) == Neglect { crowded: [], unexplained: [8] }
  expect neglect_in(sketch, ["0011 0111"]).crowded == [
    Crowded {
      branch: 6,
      rivals: [1],
      ticks_ready: 1,
      sighting: Sighting { situation: 0, tick: 3 },
    },
  ]
}

test "what's proved unreachable isn't reported here" {
  expect neglect_in("? .Walk:1 .Eat:1", ["00"]) == Neglect { crowded: [], unexplained: [] }
}

// A fact that no drawn tree tests.
const veto = fact_of('j')

// Makes a branch fail on any tick that has a veto, and act as it did on the others.
fn with_veto(outline: Outline, branch: NodeId) -> Outline? {
  ids = rewire.free_ids(outline, 2)
  gate = Kind.test(Condition { fact: veto, comparison: :below, threshold: 1 })
  rewire.insert(
    try grouped(outline, [branch], ids[0], :sequence(false)),
    [Row { id: ids[1], depth: 0, kind: gate }],
    Place { group: ids[0], before: branch },
  )
}

fn higher_priorities(tree: Tree, at: Size) -> List<Size> {
  group = tree.parent(at) else return []
  higher_priorities(tree, group)
    + tree.children(group).filter(child => tree.kind(group) == :priority and child < at)
}

// The ticks on which a branch runs an action when its higher priorities are really made to fail.
fn ready_ticks(outline: Outline, worlds: [World], branch: Size) -> List<Size> {
  var rigged = copy outline
  for higher in higher_priorities(outline.tree(), branch) {
    rigged = with_veto(rigged, outline.rows[higher].id) else panic("a drawn tree leaves room")
  }

  tree = rigged.tree()
  moved = tree.find(outline.rows[branch].id) else panic("no box was removed")
  var ready = List<Size>()
  for now in 0..worlds.size {
    var script: List<World> = worlds[..now + 1]
    script[now].levels[veto] = 1
    action = run.play(tree, gauges, script).ticks[now].action else continue
    if tree.is_within(action, moved) { ready.push(now) }
  }

  ready
}

fn crowding_by_experiment(outline: Outline, days: [List<World>]) -> List<Crowded> {
  tree = outline.tree()
  reasons = reach.unreachable(tree)
  runs = days.map(worlds => run.play(tree, gauges, worlds))
  var found = List<Crowded>()
  for branch in 0..tree.count() {
    group = tree.parent(branch) else continue
    if tree.kind(group) != :priority or not has_reachable_action(tree, reasons, branch) { continue }
    if runs.any(played => played.log.any(event => tree.is_within(event.action, branch))) {
      continue
    }

    if found.any(outer => tree.is_within(branch, outer.branch)) { continue }
    var ready = List<(Size, Size)>()
    for day, worlds in days {
      ready += ready_ticks(outline, worlds, branch).map(now => (day, now))
    }

    (situation, tick) = ready.first() else continue
    rivals = higher_priorities(tree, branch).filter(
      higher => ready.any(
        ((day, now)) => runs[day].ticks[now].statuses[higher] is :passed | :running | :finished
          | :concluded
      )
    )
    found.push(Crowded {
      branch,
      rivals,
      ticks_ready: ready.size,
      sighting: Sighting { situation, tick },
    })
  }

  found
}

test "a branch is crowded out on just the ticks when it runs if its higher priorities fail" (
  seed: u32,
) {
  var dice = random.new(seed)
  for _ in 0..5 {
    outline = drawn_outline(edit dice)
    days = [drawn_worlds(edit dice, 6), drawn_worlds(edit dice, 6)]
    expect crowded_in(outline.tree(), days) == crowding_by_experiment(outline, days)
  }
}

test "crowding matches that experiment in a tree with cooldowns too" (seed: u32) {
  var dice = random.new(seed)
  for _ in 0..5 {
    plain = drawn_outline(edit dice)
    outline = with_cooldowns(edit dice, plain)
    days = [drawn_worlds(edit dice, 8), drawn_worlds(edit dice, 8)]
    expect crowded_in(outline.tree(), days) == crowding_by_experiment(outline, days)
  }
}

test "grouping a priority's neighbors never hides a crowded branch" (seed: u32) {
  var dice = random.new(seed)
  for _ in 0..5 {
    outline = drawn_outline(edit dice)
    days = [drawn_worlds(edit dice, 6), drawn_worlds(edit dice, 6)]
    tree = outline.tree()
    crowded_ids = crowded_in(tree, days).map(found => tree.nodes[found.branch].id)
    for members in neighbors(tree) {
      regrouped = grouped(outline, members, rewire.free_ids(outline, 1)[0], :priority)
      after = (regrouped else panic("a drawn tree leaves room")).tree()
      reported = crowded_in(after, days)
      for id in crowded_ids {
        branch = after.find(id) else panic("no box was removed")
        expect reported.any(found => after.is_within(branch, found.branch))
      }
    }
  }
}

fn crowded_in(tree: Tree, days: [List<World>]) -> List<Crowded> {
  find(tree, reach.unreachable(tree), days.map(worlds => run.play(tree, gauges, worlds))).crowded
}
