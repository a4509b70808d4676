import random
import ./sketches {
  Few, Seed, drawn_outline, gauges, grouped, grown_outline, grown_worlds, neighbors, tree_of,
  drawn_worlds, with_cooldowns,
}

fn verdicts(sketch: Str) -> List<(Int, Reason)> {
  var found = List<(Int, Reason)>()
  for at, reason in unreachable(tree_of(sketch)) { found.push((at, reason else continue)) }

  found
}

test "everything behind a branch that can't fail is unreachable" {
  expect verdicts("? .> ..Walk:2 ..Rest:1 .> ..Nap:1 .Eat:1")
    == [(4, :behind(1)), (5, :inside), (6, :behind(1))]
  expect verdicts("? .? ..a>=1 ..Walk:1 .Eat:1") == [(4, :behind(1))]
  expect verdicts("? .> .Eat:1") == [(2, :behind(1))]
}

test "a branch that can fail hides nothing, wherever its test is" {
  expect verdicts("? .> ..a>=1 ..Walk:2 .Eat:1") == []
  expect verdicts("? .> ..Walk:2 ..a>=1 .Eat:1") == []
  expect verdicts("? .? .Eat:1") == []
}

test "a stricter test is shadowed by a looser one above it, but not the other way round" {
  expect verdicts("? .> ..a>=4 ..Snack:1 .> ..a>=8 ..Feast:1") == [(6, :shadowed(1))]
  expect verdicts("? .> ..a>=4 ..Snack:1 .>! ..b>=1 ..a>=4 ..Feast:1") == [(7, :shadowed(1))]
  expect verdicts("? .> ..a>=8 ..Feast:1 .> ..a>=4 ..Snack:1") == []
  expect verdicts("? .> ..a>=4 ..b>=1 ..Snack:1 .> ..a>=8 ..Feast:1") == []
}

test "two branches can cover every case between them" {
  expect verdicts("? .> ..a>=5 ..Nap:1 .> ..a<5 ..Walk:1 .Eat:1") == [(7, :covered(1, 4))]
  expect verdicts("? .> ..a>=5 ..Nap:1 .> ..a<4 ..Walk:1 .Eat:1") == []
}

test "a higher priority outside a branch's group can hide it" {
  expect verdicts("? .> ..a>=4 ..Snack:1 .? ..> ...a>=8 ...Feast:1 ..Walk:1") == [(7, :shadowed(1))]
  expect verdicts("? .> ..a>=5 ..Nap:1 .? ..> ...a<5 ...Walk:1 ..Eat:1") == [(8, :covered(1, 5))]
}

test "tests contradict each other only if they're checked on the same tick" {
  expect verdicts("> .a>=5 .a<5 .Eat:1") == [(3, :contradicted)]
  expect verdicts("> .a>=5 .a<6 .Eat:1") == []
  expect verdicts(">! .a>=5 .Walk:1 .a<5 .Eat:1") == []
}

test "no run reaches an unreachable node" (seeds: List<(Seed, Few)>, levels: List<(Few, Few)>) {
  expect_none_is_reached(grown_outline(seeds).tree(), grown_worlds(levels))
}

fn expect_none_is_reached(tree: Tree, worlds: [World]) {
  ticks = run.play(tree, gauges, worlds).ticks
  for at, reason in unreachable(tree) {
    expect reason is none or ticks.all(tick => tick.statuses[at] == :skipped)
  }
}

test "a sequence that can cool down can fail, so it hides nothing" {
  sketch = each(
    "? .>:5 ..Walk:2 .Eat:1",
    "? .>!:1 ..? ...a>=1 ...Walk:2 .Eat:1",
    "? .> ..>:5 ...Walk:2 .Eat:1",
    "? .>:5 ..a>=4 ..Snack:1 .> ..a>=8 ..Feast:1",
    "? .> ..a>=5 ..Nap:1 .>:5 ..a<5 ..Walk:1 .Eat:1",
  )
  expect verdicts(sketch) == []
}

test "a cooldown frees nothing if it can never start, or isn't the rival's" {
  expect verdicts("? .>:5 .Eat:1") == [(2, :behind(1))]
  expect verdicts("? .>:5 ..a>=4 .> ..a>=8 ..Feast:1") == [(5, :shadowed(1))]
  expect verdicts("? .> ..a>=4 ..Snack:1 .>:5 ..a>=8 ..Feast:1") == [(6, :shadowed(1))]
  expect verdicts("? .? ..>:5 ...Nap:1 ..Walk:1 .Eat:1") == [(5, :behind(1))]
}

test "no run with cooldowns reaches an unreachable node" (seeds: List<(Seed, Few)>, seed: u32) {
  var dice = random.new(seed)
  for outline in [grown_outline(seeds), drawn_outline(edit dice)] {
    expect_none_is_reached(with_cooldowns(edit dice, outline).tree(), drawn_worlds(edit dice, 40))
  }
}

test "grouping a priority's neighbors doesn't change which boxes are unreachable" (seed: u32) {
  var dice = random.new(seed)
  outline = drawn_outline(edit dice)
  before = unreachable(outline.tree())
  for members in neighbors(outline.tree()) {
    // A drawn box's id is its position, so the next one is free.
    regrouped = grouped(outline, members, before.size, :priority)
    after = (regrouped else panic("a drawn tree leaves room")).tree()
    for at, reason in unreachable(after) {
      id = after.nodes[at].id
      expect id == before.size or (reason is none) == (before[id] is none)
    }
  }
}
