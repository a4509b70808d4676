// The phrases in which the page describes a tree and its run.
import ./tree { Kind }
import ./turns { Turn }

// The small print on a box. `progress` is how long it has run for, if it's the running action.
pub fn caption(kind: Kind, progress: Int?) -> Text {
  match kind {
    :sequence(true) => "commits"
    :action(length, _) | :wait(length) => match progress {
      some(done) => "tick {done} of {length}"
      none => length.with_noun("tick", "ticks")
    }
    else => kind.sort().name
  }
}

// Ticks are counted from 1 on the page. `last` is included.
pub fn ticks(first: Size, last: Size) -> Text {
  if first == last { "tick {first + 1}" } else { "ticks {first + 1}–{last + 1}" }
}

pub fn turn(title: Str, taken: Turn) -> Text {
  "{title}, {ticks(taken.start, taken.end - 1)}, {taken.ending.name}"
}
