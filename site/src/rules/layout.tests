import ./sketches { Few, Seed, grown_outline, tree_of }

// The actions take it in turns to have from none to three notes.
fn layout_of(tree: Tree) -> Layout {
  notes = List.filled_by(tree.count(), at => {
    List.filled(if tree.kind(at).takes_time() { (at + 3) % 4 } else { 0 }, Text("a longer note"))
  })

  of(tree, List.filled(tree.count(), "box"), notes)
}

fn are_apart(a: Frame, b: Frame) -> Bool {
  a.right() <= b.x or b.right() <= a.x or a.bottom() <= b.y or b.bottom() <= a.y
}

fn encloses(outer: Frame, inner: Frame) -> Bool {
  outer.x <= inner.x
    and inner.right() <= outer.right()
    and outer.y <= inner.y
    and inner.bottom() <= outer.bottom()
}

test "no boxes overlap, and a branch's area holds its own boxes and no others" (
  seeds: List<(Seed, Few)>,
) {
  tree = grown_outline(seeds).tree()
  layout = layout_of(tree)
  for branch, area in layout.areas {
    for at, box in layout.boxes {
      expect at == branch or are_apart(box, layout.boxes[branch])
      expect if tree.is_within(at, branch) { encloses(area, box) } else { are_apart(area, box) }
    }
  }
}

test "wires go down to a priority's children, and along a sequence's" {
  tree = tree_of("? .Nap:1 .> ..Eat:1")
  layout = layout_of(tree)
  expect layout.wire_to(tree, 0) is none
  expect layout.wire_to(tree, 2) == Wire { from_x: 44, from_y: 68, to_x: 86, to_y: 160, rank: 2 }
  expect layout.wire_to(tree, 3)
    == Wire { from_x: 210, from_y: 160, to_x: 232, to_y: 160, rank: none }
}
