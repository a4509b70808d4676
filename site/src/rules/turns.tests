import random { Rng }
import ./sketches {
  Few, Seed, drawn_outline, drawn_worlds, grown_outline, grown_worlds, tree_of, worlds_of,
}

const guard = "? .> ..a>=1 ..Fight:9 .Walk:9"

fn dithers_in(sketch: Str, tracks: Str) -> List<Dither> {
  tree = tree_of(sketch)
  dithers(tree, of(run.play(tree, worlds_of(tracks))))
}

test "a turn finishes, is interrupted or outlasts the timeline" {
  turns = of(run.play(tree_of("? .> ..a>=1 ..Fight:2 .Walk:9"), worlds_of("001100")))
  expect turns.map(turn => (turn.action, turn.start, turn.end, turn.ending))
    == [(4, 0, 2, :interrupted), (3, 2, 4, :finished), (4, 4, 6, :ongoing)]
}

test "the turns cover just the ticks that had an action" (
  seeds: List<(Seed, Few)>,
  levels: List<(Few, Few)>,
) {
  played = run.play(grown_outline(seeds).tree(), grown_worlds(levels))
  for now, tick in played.ticks {
    covering = of(played).filter(turn => turn.start <= now < turn.end)
    expect covering.size <= 1 and covering.first()?.action == tick.action
  }
}

test "three quick switches are dithering, and two aren't" {
  expect dithers_in(guard, "000001011111")
    == [Dither { first: 4, second: 3, start: 5, last: 7, switches: 3 }]
  expect dithers_in(guard, "000001000000") == []
}

test "switches are quick at three ticks apart, and not at four" {
  expect dithers_in(guard, "01110001").size == 1
  expect dithers_in(guard, "011110001") == []
  expect dithers_in(guard, "011100001") == []
}

test "a calm stretch separates two spells" {
  expect dithers_in(guard, "01010000010101").map(it => (it.start, it.last, it.switches))
    == [(1, 4, 4), (9, 13, 5)]
}

test "a long idle stretch isn't a switch" {
  expect dithers_in("? .> ..a>=2 ..Fight:9 .> ..a>=1 ..Walk:9", "1000212") == []
}

test "rivals can dither without being interrupted" {
  expect dithers_in("? .> ..a>=1 ..Fight:1 .Walk:1", "0101").size == 1
}

test "a sequence's own rhythm isn't dithering, unless it keeps being broken" {
  expect dithers_in("> .Left:1 .Right:1", "00000000") == []
  expect dithers_in("> .Step:1", "00000000") == []
  expect dithers_in("> .a>=1 .Draw:1 .Aim:5", "11011011").size == 1
}

test "an action that starts again after an idle tick hasn't switched" {
  fickle = "? .> ..a>=2 ..Fight:9 .> ..a>=1 ..Walk:9"
  expect dithers_in(fickle, "1010101") == []
  expect dithers_in(fickle, "210121").map(it => (it.start, it.last, it.switches)) == [(1, 5, 3)]
  expect dithers_in(fickle, "2100121") == []
}

test "a false start before or after a sequence's rhythm doesn't make it dithering" {
  expect dithers_in("> .a>=1 .Left:2 .Right:1", "10111111111") == []
  expect dithers_in("> .a>=1 .Left:2 .b>=1 .Right:1", "11111111110 11111100000") == []
}

test "a wolf that ends a sequence's rhythm doesn't make it dithering" {
  rounds = "? .> ..a>=1 ..Fight:5 .> ..Patrol:3 ..Wait:2"
  expect dithers_in(rounds, "0".repeat(each(20..25)) + "11111") == []
}

test "a cycle of three isn't dithering, though its actions start again" {
  expect dithers_in("? .> ..a>=2 ..Fight:1 .> ..a>=1 ..Eat:1 .Walk:1", "001122001122") == []
}

test "two rivals dither just the same, however short they are" (danger: List<Bool>) {
  tracks = danger.map(is_high => if is_high { "1" } else { "0" }).join("")
  for fight in 1..=4 {
    for walk in 1..=4 {
      expect dithers_in("? .> ..a>=1 ..Fight:{fight} .Walk:{walk}", tracks)
        == dithers_in(guard, tracks)
    }
  }
}

// `from` last ran on the tick `left`, and `to` took over on `tick`.
data Switch { from: Size, to: Size, left: Size, tick: Size }

// Every longest chain of quick switches between two actions, read from the ticks and not the turns.
fn chains(played: Run) -> List<List<Switch>> {
  var found = List<List<Switch>>()
  for now, tick in played.ticks {
    left = played.ticks[..now].find_last_where(earlier => earlier.action is not none) else continue
    (some(from), some(to)) = (played.ticks[left].action, tick.action) else continue
    if from == to or now - left > 3 { continue }
    switch = Switch { from, to, left, tick: now }
    if found.last()?.last() is some(before)
        and (before.from, before.to) == (to, from)
        and now - before.tick <= 3 {
      found[found.size - 1].push(switch)
    } else {
      found.push([switch])
    }
  }

  found
}

fn dithers_by_tick(tree: Tree, played: Run) -> List<Dither> {
  var found = List<Dither>()
  for chain in chains(played) {
    (first, last) = (chain[0], chain[chain.size - 1])
    are_steps = tree.kind(tree.common_ancestor(first.from, first.to)) is :sequence(_)
    is_broken = of(played)
      .any(turn => turn.ending == :interrupted and first.left < turn.end and turn.start < last.tick)
    if chain.size < 3 or (are_steps and not is_broken) { continue }
    found.push(Dither {
      first: first.from,
      second: first.to,
      start: first.tick,
      last: last.tick,
      switches: chain.size,
    })
  }

  found
}

test "just the chains of three or more quick switches between rivals are dithering" (seed: u32) {
  var dice = random.new(seed)
  for _ in 0..5 {
    tree = drawn_outline(edit dice).tree()
    played = run.play(tree, drawn_worlds(edit dice, 40))
    expect dithers(tree, of(played)) == dithers_by_tick(tree, played)
  }
}

test "nothing that happens after a spell's last switch is what makes it dithering" (seed: u32) {
  var dice = random.new(seed)
  for _ in 0..5 {
    tree = drawn_outline(edit dice).tree()
    worlds = drawn_worlds(edit dice, 40)
    for spell in dithers(tree, of(run.play(tree, worlds))) {
      expect dithers(tree, of(run.play(tree, worlds[..spell.last + 1]))).last() == spell
    }
  }
}

// The steps of a branch, any of which may be in a group of its own.
fn drawn_steps(edit dice: Rng) -> Text {
  var steps = ""
  for _ in 0..dice.between(1, 4) {
    steps.add("{[" ..", " ..> ...", " ..? ..."][dice.below(3)]}Act:{dice.between(1, 3)}")
  }

  steps
}

test "two branches dither just the same, however many steps they have" (seed: u32) {
  var dice = random.new(seed)
  tracks = List.filled_by(40, _ => "{dice.below(2)}").join("")
  sketch = "? .> ..a>=1{drawn_steps(edit dice)} .>{drawn_steps(edit dice)}"
  expect dithers_in(sketch, tracks).map(it => (it.start, it.last, it.switches))
    == dithers_in(guard, tracks).map(it => (it.start, it.last, it.switches))
}
