// The phrases in which the page describes a tree and its run.
import ./tree { Kind }

// The small print on a box.
pub fn caption(kind: Kind) -> Text {
  match kind {
    :sequence(true) => "commits"
    :action(ticks, _) | :wait(ticks) => ticks.with_noun("tick", "ticks")
    else => kind.sort().name
  }
}
