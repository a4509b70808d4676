import ./guards { danger, fact_named, guard_of, hunger }
import ./project { Project }
import ./study

// Each shift's tick, as it's shown, and its two levels.
fn marks(guard: Project, fact: Str) -> List<(Size, Level, Level)> {
  analysis = study.of(guard)
  found = shifts(analysis.tree, analysis.trials[0].run, fact_named(fact))
  found.map(shift => (shift.tick + 1, shift.from, shift.to))
}

test "an effect that finds its fact at the end of the scale leaves no mark" {
  guard = guard_of("? .Wait:4,b+4", [hunger(5, 1, 8), hunger(2, 9, 40)])
  expect marks(guard, "Hunger") == [(5, 5, 9), (9, 9, 10), (13, 7, 10)]
    and marks(guard, "Danger") == []
}

test "an effect leaves its mark even if the painting makes up for it" {
  guard = guard_of("? .>Snack ..b>=4 ..Eat:2,b-3", [hunger(4, 1, 2), hunger(7, 3, 40)])
  expect marks(guard, "Hunger") == [(3, 4, 1), (5, 4, 1)]
}

test "an action that's interrupted, or that finishes on the last tick, leaves no mark" {
  guard = guard_of("? .>Defend ..a>=6 ..Fight:1 .Work:2,b+1", [danger(6, 2, 38)])
  expect marks(guard, "Hunger") == []
}
