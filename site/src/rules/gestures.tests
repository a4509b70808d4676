const first = Press { x: 100.0, y: 200.0, time: 1000.0, is_mouse: true }

test "a press repeats one that was just before it, and close by" {
  expect Press { ..first, x: 96.0, y: 204.0, time: 1500.0 }.repeats(first)
  expect not Press { ..first, time: 1501.0 }.repeats(first)
  expect not Press { ..first, x: 95.0 }.repeats(first)
  expect Press { ..first, y: 170.0, is_mouse: false }.repeats(first)
  expect not Press { ..first, y: 169.0, is_mouse: false }.repeats(first)
}
