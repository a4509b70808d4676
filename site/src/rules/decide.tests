import ./sketches { tree_of, worlds_of }

fn first_decision(sketch: Str, levels: Str) -> Decision {
  tree = tree_of(sketch)
  decide(
    tree,
    worlds_of(levels)[0],
    List.filled(tree.count(), Status.skipped),
    0,
    List.filled(tree.count(), 0),
  )
}

test "a priority takes the first child that doesn't fail" {
  sketch = "? .> ..a>=5 ..Eat:2 .Walk:1"
  expect first_decision(sketch, "5").statuses == [:running, :running, :passed, :running, :skipped]
  expect first_decision(sketch, "4").statuses == [:finished, :failed, :failed, :skipped, :finished]
}

test "a sequence whose first action finishes leaves its second for the next tick" {
  expect first_decision("> .Eat:1 .Nap:1", "0").statuses == [:running, :finished, :skipped]
}

test "an empty priority fails, and an empty sequence passes" {
  expect first_decision("? .? .> .Walk:1", "0").statuses == [:passed, :failed, :passed, :skipped]
}

test "a branch that isn't asked still has a wish" {
  expect first_decision("? .Eat:2 .Walk:2 .a>=1", "0").wishes
    == [:running, :running, :running, :failed]
}
