import ./sketches { tree_of, worlds_of }

const villager = "? .> ..a>=1 ..Eat:1 .> ..b>=1 ..Greet:1 .Walk:1"

fn neglect_in(sketch: Str, situations: [Str]) -> Neglect {
  tree = tree_of(sketch)
  find(tree, reach.unreachable(tree), situations.map(tracks => run.play(tree, worlds_of(tracks))))
}

test "a branch that's ready but always outranked is crowded out" {
  found = neglect_in(villager, ["0000 0000", "0111 0011"])
  expect found.crowded
    == [Crowded { branch: 4, rivals: [1], ticks_ready: 2, situation: 1, tick: 2 }]
  expect found.untried == []
}

test "one run in any situation clears it" {
  expect neglect_in(villager, ["0111 0011", "00 01"]) == Neglect { crowded: [], untried: [] }
}

test "a branch that was never ready is only untried" {
  expect neglect_in(villager, ["01 00"]) == Neglect { crowded: [], untried: [6] }
}

test "what's inside a crowded branch isn't reported again" {
  found = neglect_in("? .> ..a>=1 ..Eat:1 .? ..> ...b>=1 ...Greet:1 ..Walk:1", ["11 01"])
  expect found.crowded.map(it => it.branch) == [4] and found.untried == []
}

test "what's proved unreachable isn't reported here" {
  expect neglect_in("? .Walk:1 .Eat:1", ["00"]) == Neglect { crowded: [], untried: [] }
}
