import ./sketches { Few, Seed, grown_outline }

test "every socket can be pointed at, and takes the held branch" (
  seeds: List<(Seed, Few)>,
  pick: u8,
) {
  outline = grown_outline(seeds)
  tree = outline.tree()
  held = Int(pick) % tree.count()
  sockets = all(
    tree,
    layout.of(tree, List.filled(tree.count(), "box"), List.filled(tree.count(), List<Text>())),
    held,
  )
  for socket in sockets {
    mark = socket.mark
    expect nearest(sockets, mark.x + mark.width / 3, mark.y + mark.height / 2) == socket

    // The gap just before a branch is where it already is.
    expect socket.place.before == held or rewire.move(outline, held, socket.place) is not none
  }

  expect nearest(sockets, -100, -100) is none
}
