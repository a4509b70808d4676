import ./sketches { Few, Seed, grown_outline }

test "every socket can be pointed at, and takes the held branch" (
  seeds: List<(Seed, Few)>,
  pick: u8,
) {
  outline = grown_outline(seeds)
  tree = outline.tree()
  held = Int(pick) % tree.count()
  sockets = all(tree, layout.of(tree, List.filled(tree.count(), "box")), held)
  for socket in sockets {
    expect nearest(sockets, socket.mark.x + socket.mark.width / 3, socket.mark.middle()) == socket

    // The gap just before a branch is where it already is.
    expect socket.place.before == held or rewire.move(outline, held, socket.place) is not none
  }

  expect nearest(sockets, -100, -100) is none
}
