import random
import ./examples { Example }
import ./guards { drawn_guard_with_cooldowns, guard_of }
import ./outline { Row }
import ./rewire { Place }

fn unreachable_titles(study: Study) -> List<Text> {
  var titles = List<Text>()
  for at, reason in study.reasons {
    if reason is not none { titles.push(study.titles[at]) }
  }

  titles
}

test "the guard has the four bugs that the page promises" {
  study = of(Example.guard.project())
  expect unreachable_titles(study) == ["Go to the inn", "Eat stew", "Bedtime", "Night?", "Sleep"]
  expect study.neglect.crowded.map(it => study.titles[it.branch]) == ["Welcome"]
  expect study.trials.map(it => it.dithers.size) == [1, 0, 0]
  expect study.neglect.unexplained == []
}

test "the mended guard has none of them" {
  study = of(Example.mended.project())
  expect unreachable_titles(study) == []
  expect study.neglect == Neglect { crowded: [], unexplained: [] }
  expect study.trials.all(it => it.dithers.is_empty())
}

test "a box's verdict is the only thing that the study holds against it" (seed: u32) {
  var dice = random.new(seed)
  study = of(drawn_guard_with_cooldowns(edit dice))
  for at, reason in study.reasons {
    verdict = study.verdict(at)
    expect (verdict == :unreachable) == (reason is not none)
    expect (verdict == :crowded) == study.neglect.crowded.any(found => found.branch == at)
    expect (verdict == :cut_off) == study.cut_off.any(cut => cut.action == at)
    expect verdict is none or not study.untried.has(at)
  }
}

test "a blank creature does nothing" {
  expect of(Example.blank.project()).trials.map(it => it.turns.size) == [0]
}

test "a test's title asks what the test checks" {
  expect of(guard_of("> .a>=3 .b<7 .c>=1 .d<1", [])).titles[1..]
    == ["Danger ≥ 3?", "Hunger < 7?", "Trader here?", "Not Night?"]
}

fn titles_by_id(project: Project) -> Map<Int, Text> {
  analysis = of(project)
  var titles = Map<Int, Text>()
  for at, node in analysis.tree.nodes {
    if node.kind is not :test(_) { titles[node.id] = analysis.titles[at] }
  }

  titles
}

const clashing_names = ["", " ", "Nap", "Nap ", "Nap 2", "Nap  2", "Nap 2 2", "Wait", "Wait 2"]

test "no edits make two titles look the same, and no copy, new box or move changes one" (
  seed: u32,
) {
  var dice = random.new(seed), guard = guard_of("? .> ..a>=1 ..Nap:1 .Nap:2 .? ..Eat:1", [])
  for _ in 0..20 {
    (outline, before) = (copy guard.outline, titles_by_id(guard))
    at = dice.below(outline.rows.size)
    id = outline.rows[at].id
    place = Place { group: outline.rows[dice.below(outline.rows.size)].id }
    wait = Row { id: rewire.free_ids(outline, 1)[0], depth: 0, kind: :wait(1) }
    choice = dice.below(5)
    match choice {
      0 => guard.outline = rewire.duplicate(outline, id) else continue
      1 => guard.outline = rewire.insert(outline, [wait], place) else continue
      2 => guard.outline = rewire.move(outline, id, place) else continue
      3 => guard.outline = rewire.remove(outline, id) else continue
      else => guard.outline.rows[at].name = clashing_names[dice.below(clashing_names.size)]
    }

    // A browser shows a run of spaces as one.
    after = titles_by_id(guard)
    expect Set.of(after.values().map(title => title.words().list().join(" "))).size == after.size
    if choice <= 2 {
      expect before.all((older, title) => after.get(older) == title)
    }
  }
}

test "namesakes are numbered from the oldest, as unnamed boxes are, and tests aren't" {
  var guard = guard_of("? .Nap:1 .a>=1 .Nap:1 .a>=1 .Nap:1 .Eat:1 .Action:1 .Eat:1", [])
  guard.outline.rows[6].name = "Nap 2"
  guard.outline.rows[8].name = ""
  expect of(guard).titles[1..]
    == ["Nap", "Danger ≥ 1?", "Nap 3", "Danger ≥ 1?", "Nap 4", "Nap 2", "Action", "Action 2"]
}
