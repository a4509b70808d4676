import random
import ./findings { Topic }
import ./guards {
  Span, danger, day_of, drawn_guard, drawn_guard_with_cooldowns, drawn_guard_with_effects, guard_of,
  hunger, night, trader,
}
import ./sketches { drawn_outline }

fn offers(project: Project) -> List<(Topic, Text, Repair?)> {
  problems = findings.of(project, study.of(project)).filter(it => it.topic.is_problem)
  problems.map(it => (it.topic, it.subject, it.repair))
}

test "a move isn't offered if the box would still be unreachable" {
  sketch = "? .>Low ..a<5 ..Nap:1 .>High ..a>=5 ..Run:1 .Walk:1 .>Top ..a>=9 ..Hide:1"
  expect offers(guard_of(sketch, [danger(9, 1, 5)]))
    == [(:unreachable, "Walk", none), (:unreachable, "Top", none)]
}

test "a move isn't offered if it would hide a box inside the rival's group" {
  sketch = "? .?Meals ..>Snack ...b>=4 ...Eat:2 .>Supper ..b>=4 ..Dine:4 .Patrol:6"
  expect offers(guard_of(sketch, [hunger(5, 3, 9)])) == [(:unreachable, "Dine", none)]
}

test "a move isn't offered if it would only crowd out the rival instead" {
  sketch = "? .>Snack ..b>=4 ..Eat:2 .>Welcome ..c>=1 ..Greet:3 .Patrol:6"
  var guard = guard_of(sketch, [hunger(5, 11, 20), trader(11, 20)])
  expect offers(guard) == [(:crowded, "Welcome", none)]

  // One turn in any situation is enough for the rival.
  guard.situations.insert(each(0, 1), day_of([hunger(5, 40, 40)]))
  expect offers(guard) == [(:crowded, "Welcome", :move(4, 1))]
}

// Once it's moved, Welcome passes on the first tick, and the guard is walking when the trader
// comes.
test "a move isn't offered if the branch still wouldn't run" {
  choice = "..? ...>Snack ....b>=4 ....Eat:4 ...?Welcome ....> .....c>=1 .....Greet:1 ....d>=1"
  guard =
    guard_of("? .>! {choice} ..Walk:5 .Patrol:6", [hunger(5, 1, 18), night(1, 1), trader(2, 2)])
  expect offers(guard) == [(:crowded, "Welcome", none)]
}

test "a box is freed even if the situations then leave its rival no turn" {
  sketch = "? .>Snack ..b>=4 ..Eat:2 .>Supper ..b>=8 ..Dine:4 .Patrol:6"
  expect offers(guard_of(sketch, [hunger(9, 11, 20)])) == [(:unreachable, "Dine", :move(4, 1))]
}

test "committing isn't offered if the other action would then never run" {
  sketch = "? .>Calm ..a<6 ..Patrol:12 .Fight:3"
  var guard = guard_of(sketch, [danger(8, 3, 4), danger(8, 7, 8)])
  expect offers(guard) == [(:dithering, "Patrol ⇄ Fight", none)]

  guard.situations.insert(each(0, 1), day_of([danger(8, 1, 1)]))
  expect offers(guard) == [(:dithering, "Patrol ⇄ Fight", :commit(1))]
}

test "committing isn't offered if the pair would still dither in another situation" {
  var guard = guard_of("? .>Defend ..a>=6 ..Fight:3 .Patrol:6", [danger(6, 2, 2), danger(6, 4, 4)])
  expect offers(guard) == [(:dithering, "Fight ⇄ Patrol", :commit(1))]

  guard.situations.insert(each(0, 1), day_of([danger(6, 2, 4), danger(6, 6, 8)]))
  expect offers(guard) == [(:dithering, "Fight ⇄ Patrol", none)]
}

test "committing is tried on a sequence that's deep inside a branch" {
  sketch = "? .?Alarm ..>Defend ...a>=6 ...Draw:1 ...Fight:5 .Patrol:6"
  expect offers(guard_of(sketch, [danger(6, 3, 4), danger(6, 7, 8)]))
    == [(:dithering, "Alarm ⇄ Patrol", :commit(2))]
}

test "committing isn't offered if the branches would still dither, by other actions" {
  sketch = "? .?Alarm ..>Defend ...a>=6 ...Fight:5 ..>Hail ...c>=1 ...Shout:1 .Patrol:6"
  wolf: List<Span> = [danger(6, 3, 4), danger(6, 7, 8)]
  expect offers(guard_of(sketch, wolf)) == [(:dithering, "Fight ⇄ Patrol", :commit(2))]
  expect offers(guard_of(sketch, wolf + [trader(23, 23), trader(25, 25)]))
    == [(:dithering, "Fight ⇄ Patrol", none)]
}

test "committing isn't offered if the cut-off action still wouldn't run" {
  sketch = "? .>Outer ..a>=1 ..>Inner ...a>=6 ...Fight:5,a=0 ...Ring:2 .Patrol:6"
  expect offers(guard_of(sketch, [danger(8, 3, 20)])) == [(:cut_off, "Ring", none)]
}

// Ringing the bell would send the trader away.
test "committing isn't offered if the cut-off action's own effects would leave a box no turn" {
  sketch = "? .>Defend ..a>=6 ..Fight:5,a=0 ..Ring:2,c=0 .>Welcome ..c>=1 ..Greet:3 .Patrol:6"
  var guard = guard_of(sketch, [danger(8, 3, 20), trader(5, 15)])
  expect offers(guard) == [(:cut_off, "Ring", none)]

  guard.situations.insert(each(0, 1), day_of([trader(40, 40)]))
  expect offers(guard) == [(:cut_off, "Ring", :commit(1))]
}

test "a cooldown lets a branch move up without hiding its rival, and outlasts any repair" {
  guard = guard_of("? .Patrol:6 .>Rest:5 ..Nap:2", [])
  expect offers(guard) == [(:unreachable, "Rest", :move(2, 1))]
  expect offers(guard_of("? .Patrol:6 .>Rest ..Nap:2", [])) == [(:unreachable, "Rest", none)]
  expect Repair.move(2, 1).applied_to(guard.outline).rows[1].cooldown == 5
  expect Repair.commit(2).applied_to(guard.outline).rows[2].cooldown == 5
}

fn unreachable_ids(analysis: Study) -> List<NodeId> {
  var ids = List<NodeId>()
  for at, reason in analysis.reasons {
    if reason is not none { ids.push(analysis.tree.nodes[at].id) }
  }

  ids
}

fn has_a_turn(analysis: Study, id: NodeId) -> Bool {
  at = analysis.tree.find(id) else panic("a repair removes no box")
  analysis.trials.any(trial => trial.turns.any(turn => analysis.tree.is_within(turn.action, at)))
}

test "taking any repair that's offered ends its problem" (seed: u32) {
  var dice = random.new(seed)
  expect_its_repairs_help(drawn_guard(edit dice))
  expect_its_repairs_help(drawn_guard_with_effects(edit dice))
  expect_its_repairs_help(drawn_guard_with_cooldowns(edit dice))
}

fn expect_its_repairs_help(guard: Project) {
  before = study.of(guard)
  for finding in findings.of(guard, before) {
    repair = finding.repair else continue
    if repair is :move(branch, above) {
      expect before.tree.parent(branch) == before.tree.parent(above)
    }

    after = outcome(guard, repair)

    // A cut-off action's card points at its test.
    cut = before.cut_off.first_where(it => before.titles[it.action] == finding.subject)
    id = before.tree.nodes[cut?.action else finding.node].id
    expect unreachable_ids(after).all(other => other != id and unreachable_ids(before).has(other))
    if finding.topic == :unreachable { continue }
    expect has_a_turn(after, id)
    expect before.tree.nodes.all(
      node => has_a_turn(after, node.id) or not has_a_turn(before, node.id)
    )
    left = offers(Project { ..guard, outline: repair.applied_to(guard.outline) })
    expect left.all(((topic, subject, _)) => (topic, subject) != (finding.topic, finding.subject))
  }
}

fn child_ids(tree: Tree, group: Size) -> List<NodeId> {
  tree.children(group).map(child => tree.nodes[child].id)
}

test "a move puts the branch just above its rival, and changes nothing else" (seed: u32) {
  var dice = random.new(seed)
  outline = drawn_outline(edit dice)
  before = outline.tree()

  // A drawn box's id is its position.
  branch = dice.between(1, before.count() - 1)
  siblings = before.children(before.parent(branch) else panic("only the root has no group"))
  above = siblings[dice.below(siblings.size)]
  if above >= branch { return }
  after = Repair.move(branch, above).applied_to(outline).tree()
  expect after.count() == before.count()
  for at, node in after.nodes {
    var expected = child_ids(before, node.id).filter(id => id != branch)
    if expected.find(above) is some(place) { expected.insert(place, branch) }
    expect child_ids(after, at) == expected
    expect (node.name, node.kind) == (before.nodes[node.id].name, before.kind(node.id))
  }
}
