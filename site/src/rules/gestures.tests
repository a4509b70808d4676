const first = Press { pointer: 1, device: :mouse, x: 100.0, y: 200.0, time: 1000.0 }

test "a press repeats one that was just before it, and close by" {
  expect Press { ..first, x: 96.0, y: 204.0, time: 1500.0 }.repeats(first)
  expect not Press { ..first, time: 1501.0 }.repeats(first)
  expect not Press { ..first, x: 95.0 }.repeats(first)
  device = each(Device.touch, Device.pen)
  expect Press { ..first, y: 170.0, device }.repeats(first)
  expect not Press { ..first, y: 169.0, device }.repeats(first)
}

test "a finger sets off after 8 pixels, and sideways only if it's gone further that way" {
  expect first.heading(107.9, 192.1) is none
  expect first.heading(108.0, 207.0) == :sideways and first.heading(92.0, 200.0) == :sideways
  expect first.heading(107.0, 208.0) == :up_or_down and first.heading(100.0, 192.0) == :up_or_down
  expect first.heading(110.0, 210.0) == :up_or_down
}
