import ./sketches { tree_of, worlds_of }
import ./tick { tick_before_the_first }

fn first_tick(sketch: Str, levels: Str) -> Tick {
  tree = tree_of(sketch)
  decide(tree, worlds_of(levels)[0], tick_before_the_first(tree))
}

test "a priority takes the first child that doesn't fail" {
  sketch = "? .> ..a>=5 ..Eat:2 .Walk:1"
  expect first_tick(sketch, "5").statuses == [:running, :running, :passed, :running, :skipped]
  expect first_tick(sketch, "4").statuses == [:finished, :failed, :failed, :skipped, :finished]
}

test "a sequence whose first action finishes leaves its second for the next tick" {
  expect first_tick("> .Eat:1 .Nap:1", "0").statuses == [:running, :finished, :skipped]
}

test "an empty priority fails, and an empty sequence passes" {
  expect first_tick("? .? .> .Walk:1", "0").statuses == [:passed, :failed, :passed, :skipped]
}

test "a branch that isn't asked still has a wish" {
  expect first_tick("? .Eat:2 .Walk:2 .a>=1", "0").wishes == [:running, :running, :running, :failed]
}
