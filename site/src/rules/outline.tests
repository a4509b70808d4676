import ./sketches { outline_of, tree_of }

test "a row's parent is the nearest row above it that's less indented" {
  tree = tree_of("? .> ..a>=5 ..? ...Eat:2 ..Nap:1 .Walk:3")
  expect tree.nodes.map(node => node.parent) == [none, 0, 1, 1, 3, 1, 0]
  expect tree.children(1) == [2, 3, 5]
  expect tree.is_within(4, 1) and not tree.is_within(6, 1)
  expect tree.common_ancestor(4, 5) == 1 and tree.common_ancestor(4, 6) == 0
}

test "rows that aren't a tree are refused" {
  [root, eat, nap] = outline_of("? .Eat:1 .Nap:1").rows else panic("there are three rows")
  expect is_well_formed([root, eat, nap])
  expect not is_well_formed([])
  expect not is_well_formed([Row { ..eat, depth: 0 }])
  expect not is_well_formed([root, Row { ..eat, depth: 0 }])
  expect not is_well_formed([root, Row { ..eat, depth: 2 }])
  expect not is_well_formed([root, eat, Row { ..nap, depth: 2 }])
  expect not is_well_formed([root, eat, eat])
}
