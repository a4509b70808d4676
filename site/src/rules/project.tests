import ./guards { greeter, guard_of }

// In a file, Danger and Hunger are the gauges 1 and 2, and Trader here and Night the flags 3 and 4.
test "a project whose effects break a rule can't be read" {
  good = json.encode(greeter())
  meal = `{"fact":2,"verb":"raise","amount":2}`
  (from, to) = each(
    (meal, `{"fact":9,"verb":"raise","amount":2}`),
    (meal, `{"fact":3,"verb":"set","amount":1}`),
    (meal, `{"fact":2,"verb":"raise","amount":0}`),
    (meal, `{"fact":2,"verb":"lower","amount":11}`),
    (meal, `{"fact":2,"verb":"set","amount":-1}`),
    (meal, `{"fact":2,"verb":"double","amount":2}`),
    (meal, `{"fact":4,"verb":"raise","amount":1}`),
    (meal, `{"fact":4,"verb":"lower","amount":1}`),
    (`"verb":"set","amount":0}`, `"verb":"set","amount":2}`),
    (
      `"amount":2}`,
      `"amount":2},{"fact":1,"verb":"set","amount":0},{"fact":4,"verb":"set","amount":0}`,
    ),
    (`{"action":[3,"stand"]}`, `"priority"`),
    (`{"action":[3,"stand"]}`, `{"test":{"fact":1,"comparison":"below","threshold":1}}`),
  )
  expect good.contains(from)
  expect json.try_decode<Project>(good.replace(from, to)) is none
}

test "three effects that go as far as they may are read back, on an action or a wait" {
  var guard = guard_of("? .Rest:3,a+10,b=10,c=1 .Fight:1,a-10,b=0,d=0", [])
  guard.outline.rows[1].kind = :wait(3)
  expect json.try_decode<Project>(json.encode(guard)) == guard
}

test "a cooldown of 1 to 40 ticks is read back" {
  length = each(1, 40)
  guard = guard_of("? .>!Welcome:{length} ..Greet:3", [])
  expect guard.outline.tree().nodes.map(node => node.cooldown else 0) == [0, length, 0]
  expect json.try_decode<Project>(json.encode(guard)) == guard
}

test "a project can't be read if a cooldown is out of range, or isn't a sequence's" {
  good = json.encode(guard_of("? .>Welcome:40", []))
  (from, to) = each(
    (`"cooldown":40`, `"cooldown":41`),
    (`"cooldown":40`, `"cooldown":0`),
    (`"cooldown":40`, `"cooldown":-1`),
    (`"cooldown":40`, `"cooldown":2.5`),
    (`{"sequence":false}`, `"priority"`),
    (`{"sequence":false}`, `{"wait":3}`),
  )
  expect good.contains(from)
  expect json.try_decode<Project>(good.replace(from, to)) is none
}
