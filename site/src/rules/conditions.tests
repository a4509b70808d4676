const hungry = Condition { fact: 1, comparison: :at_least, threshold: 4 }
const starving = Condition { fact: 1, comparison: :at_least, threshold: 8 }

fn hunger_at(level: Level) -> World {
  var world = World {}
  world.levels[1] = level
  world
}

test "a level that's exactly the threshold is at least it, and isn't below it" {
  expect hungry.holds(hunger_at(4)) and not hungry.holds(hunger_at(3))
  expect hungry.opposite().holds(hunger_at(3)) and not hungry.opposite().holds(hunger_at(4))
}

test "a stricter condition implies a looser one on the same fact" {
  expect starving.implies(hungry) and hungry.implies(hungry)
  expect hungry.opposite().implies(starving.opposite())
  expect not hungry.implies(starving)
  expect not starving.implies(Condition { ..hungry, fact: 2 })
}
