import ./examples { Example }
import ./guards { guard_of }

fn unreachable_titles(study: Study) -> List<Text> {
  var titles = List<Text>()
  for at, reason in study.reasons {
    if reason is not none { titles.push(study.titles[at]) }
  }

  titles
}

test "the guard has the four bugs that the page promises" {
  study = of(Example.guard.project())
  expect unreachable_titles(study) == ["Go to the inn", "Eat stew", "Bedtime", "Night?", "Sleep"]
  expect study.neglect.crowded.map(it => study.titles[it.branch]) == ["Welcome"]
  expect study.trials.map(it => it.dithers.size) == [1, 0, 0]
  expect study.neglect.untried == []
}

test "the mended guard has none of them" {
  study = of(Example.mended.project())
  expect unreachable_titles(study) == []
  expect study.neglect == Neglect { crowded: [], untried: [] }
  expect study.trials.all(it => it.dithers.is_empty())
}

test "a blank creature does nothing" {
  expect of(Example.blank.project()).trials.map(it => it.turns.size) == [0]
}

test "a test's title asks what the test checks" {
  expect of(guard_of("> .a>=3 .b<7 .c>=1 .d<1", [])).titles[1..]
    == ["Danger ≥ 3?", "Hunger < 7?", "Trader here?", "Not Night?"]
}
