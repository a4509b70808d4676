import ./sketches { Few, Seed, grown_outline, grown_worlds, tree_of, worlds_of }

const guard = "? .> ..a>=1 ..Fight:9 .Walk:9"

fn dithers_in(sketch: Str, tracks: Str) -> List<Dither> {
  tree = tree_of(sketch)
  dithers(tree, of(run.play(tree, worlds_of(tracks))))
}

test "a turn finishes, is interrupted or outlasts the timeline" {
  turns = of(run.play(tree_of("? .> ..a>=1 ..Fight:2 .Walk:9"), worlds_of("001100")))
  expect turns.map(turn => (turn.action, turn.start, turn.end, turn.ending))
    == [(4, 0, 2, :interrupted), (3, 2, 4, :finished), (4, 4, 6, :ongoing)]
}

test "the turns cover just the ticks that had an action" (
  seeds: List<(Seed, Few)>,
  levels: List<(Few, Few)>,
) {
  played = run.play(grown_outline(seeds).tree(), grown_worlds(levels))
  for now, tick in played.ticks {
    covering = of(played).filter(turn => turn.start <= now < turn.end)
    expect covering.size <= 1 and covering.first()?.action == tick.action
  }
}

test "three quick switches are dithering, and two aren't" {
  expect dithers_in(guard, "000001011111")
    == [Dither { first: 4, second: 3, start: 5, last: 7, switches: 3 }]
  expect dithers_in(guard, "000001000000") == []
}

test "switches are quick at three ticks apart, and not at four" {
  expect dithers_in(guard, "01110001").size == 1
  expect dithers_in(guard, "011110001") == []
  expect dithers_in(guard, "011100001") == []
}

test "a calm stretch separates two spells" {
  expect dithers_in(guard, "01010000010101").map(it => (it.start, it.last, it.switches))
    == [(1, 4, 4), (9, 13, 5)]
}

test "a long idle stretch isn't a switch" {
  expect dithers_in("? .> ..a>=2 ..Fight:9 .> ..a>=1 ..Walk:9", "1000212") == []
}

test "rivals can dither without being interrupted" {
  expect dithers_in("? .> ..a>=1 ..Fight:1 .Walk:1", "0101").size == 1
}

test "a sequence's own rhythm isn't dithering, unless it keeps being broken" {
  expect dithers_in("> .Left:1 .Right:1", "00000000") == []
  expect dithers_in("> .Step:1", "00000000") == []
  expect dithers_in("> .a>=1 .Draw:1 .Aim:5", "11011011").size == 1
}
