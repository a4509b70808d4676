import random { Rng }
import ./sketches {
  Few, Seed, drawn_outline, drawn_worlds, gauges, grown_outline, grown_worlds, tree_of, worlds_of,
}

const guard = "? .> ..a>=1 ..Fight:9 .Walk:9"

fn dithers_in(sketch: Str, tracks: Str) -> List<Dither> {
  tree = tree_of(sketch)
  dithers(tree, of(run.play(tree, gauges, worlds_of(tracks))))
}

test "a turn finishes, is interrupted or outlasts the timeline" {
  turns = of(run.play(tree_of("? .> ..a>=1 ..Fight:2 .Walk:9"), gauges, worlds_of("001100")))
  expect turns.map(turn => (turn.action, turn.start, turn.end, turn.ending))
    == [(4, 0, 2, :interrupted), (3, 2, 4, :finished), (4, 4, 6, :ongoing)]
}

test "the turns cover just the ticks that had an action" (
  seeds: List<(Seed, Few)>,
  levels: List<(Few, Few)>,
) {
  played = run.play(grown_outline(seeds).tree(), gauges, grown_worlds(levels))
  for now, tick in played.ticks {
    covering = of(played).filter(turn => turn.start <= now < turn.end)
    expect covering.size <= 1 and covering.first()?.action == tick.action
  }
}

test "three quick switches are dithering, and two aren't" {
  expect dithers_in(guard, "000001011111")
    == [Dither { first: 4, second: 1, start: 5, last: 7, switches: 3, actions: [3, 4] }]
  expect dithers_in(guard, "000001000000") == []
}

test "switches are quick at three ticks apart, and not at four" {
  expect dithers_in(guard, "01110001").size == 1
  expect dithers_in(guard, "011110001") == []
  expect dithers_in(guard, "011100001") == []
}

test "a calm stretch separates two spells" {
  expect dithers_in(guard, "01010000010101").map(it => (it.start, it.last, it.switches))
    == [(1, 4, 4), (9, 13, 5)]
}

test "a long idle stretch isn't a switch" {
  expect dithers_in("? .> ..a>=2 ..Fight:9 .> ..a>=1 ..Walk:9", "1000212") == []
}

test "rivals can dither without being interrupted" {
  expect dithers_in("? .> ..a>=1 ..Fight:1 .Walk:1", "0101").size == 1
}

test "a sequence's own rhythm isn't dithering, unless it keeps being broken" {
  expect dithers_in("> .Left:1 .Right:1", "00000000") == []
  expect dithers_in("> .Step:1", "00000000") == []
  expect dithers_in("> .a>=1 .Draw:1 .Aim:5", "11011011").size == 1
}

test "stumbles count from the turn that the first switch leaves to the one that the last leaves" {
  archer = "> .a>=1 .Draw:1 .Aim:5"
  expect dithers_in(archer, "1111101101").map(it => (it.start, it.last, it.switches)) == [(6, 9, 3)]
  expect dithers_in(archer, "110110000") == []
}

test "an action that starts again after an idle tick hasn't switched" {
  fickle = "? .> ..a>=2 ..Fight:9 .> ..a>=1 ..Walk:9"
  expect dithers_in(fickle, "1010101") == []
  expect dithers_in(fickle, "210121").map(it => (it.start, it.last, it.switches)) == [(1, 5, 3)]
  expect dithers_in(fickle, "2100121") == []
}

test "a false start before or after a sequence's rhythm doesn't make it dithering" {
  expect dithers_in("> .a>=1 .Left:2 .Right:1", "10111111111") == []
  expect dithers_in("> .a>=1 .Left:2 .b>=1 .Right:1", "11111111110 11111100000") == []
}

test "a wolf that ends a sequence's rhythm doesn't make it dithering" {
  rounds = "? .> ..a>=1 ..Fight:5 .> ..Patrol:3 ..Wait:2"
  expect dithers_in(rounds, "0".repeat(each(20..25)) + "11111") == []
}

test "a cycle of three isn't dithering, though its actions start again" {
  expect dithers_in("? .> ..a>=2 ..Fight:1 .> ..a>=1 ..Eat:1 .Walk:1", "001122001122") == []
}

test "passing from one action to another inside a branch neither counts nor ends a spell" {
  sketch = "? .> ..a>=1 ..Draw:1 ..Fight:9 .Walk:9"
  expect dithers_in(sketch, "01110111")
    == [Dither { first: 5, second: 1, start: 1, last: 5, switches: 3, actions: [3, 4, 5] }]
  expect dithers_in(sketch, "0110") == [] and dithers_in(sketch, "01111011") == []
}

test "a spell inside a branch may follow straight on from that branch's own" {
  sketch = "? .> ..a>=2 ..Fight:9 .? ..> ...a>=1 ...Eat:9 ..Walk:9"
  expect dithers_in(sketch, "20201011").map(it => (it.pair(), it.start, it.last))
    == [((1, 4), 1, 3), ((5, 8), 4, 6)]
}

test "two rivals dither just the same, however short they are" (danger: List<Bool>) {
  tracks = danger.map(is_high => if is_high { "1" } else { "0" }).join("")
  for fight in 1..=4 {
    for walk in 1..=4 {
      expect dithers_in("? .> ..a>=1 ..Fight:{fight} .Walk:{walk}", tracks)
        == dithers_in(guard, tracks)
    }
  }
}

// Each two branches of a priority, and each two actions whose innermost group is a sequence.
fn pairs(tree: Tree) -> List<(Size, Size)> {
  var found = List<(Size, Size)>()
  for lower in 0..tree.count() {
    for higher in 0..lower {
      is_pair = match tree.kind(tree.common_ancestor(higher, lower)) {
        :priority => tree.parent(higher) == tree.parent(lower)
        else => tree.kind(higher).takes_time() and tree.kind(lower).takes_time()
      }

      if is_pair { found.push((higher, lower)) }
    }
  }

  found
}

// `from` was last lit on the tick `left`, and `to` took over on `tick`.
data Swap { from: Size, to: Size, left: Size, tick: Size }

// Every longest chain of quick swaps between two boxes, read from their lights and not the turns.
fn chains(played: Run, pair: (Size, Size)) -> List<List<Swap>> {
  var found = List<List<Swap>>(), latest: (Size, Size)? = none, outsider_ran = false
  for now, tick in played.ticks {
    if tick.action is none { continue }
    to = [pair.0, pair.1].first_where(box => tick.statuses[box].is_busy()) else {
      (latest, outsider_ran) = (none, true)
      continue
    }

    if latest is some((from, left)) and from != to and now - left <= 3 {
      swap = Swap { from, to, left, tick: now }
      if not outsider_ran and found.last()?.last() is some(before) and now - before.tick <= 3 {
        found[found.size - 1].push(swap)
      } else {
        found.push([swap])
      }

      outsider_ran = false
    }

    latest = (to, now)
  }

  found
}

fn dithers_by_tick(tree: Tree, played: Run) -> List<Dither> {
  var found = List<Dither>()
  for chain in pairs(tree).flat_map(pair => chains(played, pair)) {
    if chain.size < 3 { continue }
    (first, last) = (chain[0], chain[chain.size - 1])
    are_steps = tree.kind(tree.common_ancestor(first.from, first.to)) is :sequence(_)
    taken = of(played).filter(turn => first.left < turn.end and turn.start < last.tick)
    is_broken = [first.from, first.to].any(step => {
      endings = taken.filter(turn => turn.action == step).map(turn => "{turn.ending.name}")
      endings.join(" ").contains("interrupted interrupted")
    })

    if are_steps and not is_broken { continue }
    lit = played.ticks[first.tick..last.tick + 1].filter_map(tick => tick.action)
    found.push(Dither {
      first: first.from,
      second: first.to,
      start: first.tick,
      last: last.tick,
      switches: chain.size,
      actions: Set.of(lit).keys().sorted(),
    })
  }

  found.sorted_by(dither => dither.start)
}

test "just the chains of three or more quick switches between rivals are dithering" (seed: u32) {
  var dice = random.new(seed)
  for _ in 0..5 {
    tree = drawn_outline(edit dice).tree()
    played = run.play(tree, gauges, drawn_worlds(edit dice, 40))
    expect dithers(tree, of(played)) == dithers_by_tick(tree, played)
  }
}

test "nothing that happens after a spell's last switch is what makes it dithering" (seed: u32) {
  var dice = random.new(seed)
  for _ in 0..5 {
    tree = drawn_outline(edit dice).tree()
    worlds = drawn_worlds(edit dice, 40)
    for spell in dithers(tree, of(run.play(tree, gauges, worlds))) {
      expect dithers(tree, of(run.play(tree, gauges, worlds[..spell.last + 1]))).last() == spell
    }
  }
}

// The steps of a branch, any of which may be in a group of its own.
fn drawn_steps(edit dice: Rng) -> Text {
  var steps = ""
  for _ in 0..dice.between(1, 4) {
    steps.add("{[" ..", " ..> ...", " ..? ..."][dice.below(3)]}Act:{dice.between(1, 3)}")
  }

  steps
}

test "two branches dither just the same, however many steps they have" (seed: u32) {
  var dice = random.new(seed)
  tracks = List.filled_by(40, _ => "{dice.below(2)}").join("")
  sketch = "? .> ..a>=1{drawn_steps(edit dice)} .>{drawn_steps(edit dice)}"
  expect dithers_in(sketch, tracks).map(it => (it.start, it.last, it.switches))
    == dithers_in(guard, tracks).map(it => (it.start, it.last, it.switches))
}

test "no single stumble makes a routine dithering, wherever it falls and however long it lasts" {
  sketch = "> .a<1 .Chop:{each(1..=4)} .Stack:{each(1..=4)}"
  for start in 0..20 {
    for length in 1..=4 {
      expect dithers_in(sketch, ("0".repeat(start) + "1".repeat(length)).pad_end(30, fill: '0'))
        == []
    }
  }
}

test "a routine dithers just as the model says, however often it stumbles" (seed: u32) {
  var dice = random.new(seed)
  tree = tree_of("> .a<1 .Chop:{dice.between(1, 3)} .Stack:{dice.between(1, 3)}")
  played =
    run.play(tree, gauges, worlds_of(List.filled_by(40, _ => "{dice.below(5) / 4}").join("")))
  expect dithers(tree, of(played)) == dithers_by_tick(tree, played)
}
