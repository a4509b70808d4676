const flat: Track = List.filled(timeline_ticks, Level(1))

test "a stroke ramps between its ends, in either direction" {
  (low, high) = (Dab { tick: 1, level: 2 }, Dab { tick: 5, level: 10 })
  expect stroked(stroked(flat, low, low), low, high)[..7] == [1, 2, 4, 6, 8, 10, 1]
  expect stroked(stroked(flat, high, high), high, low)[..7] == [1, 2, 4, 6, 8, 10, 1]
}

test "a held level lasts until the next change" {
  spike = Dab { tick: 4, level: 9 }
  expect held(stroked(flat, spike, spike), Dab { tick: 2, level: 5 })[..7] == [1, 1, 5, 5, 9, 1, 1]
}
