// How a sequence's cooldown starts and counts, from one tick to the next.
import ./conditions { World }
import ./laws { Start }
import ./project { Fact }
import ./run
import ./status { Status }
import ./tick { Tick, follows_the_laws, is_lawful_tick, start_of, status_on }
import ./tree { Tree }

part proofs/cooldowns

// Which tick of its cooldown each node is on, or else 0. `cooled` has the same for the last tick,
// and `before` has that tick's statuses.
pub fn next(tree: Tree, before: [Status], cooled: [Int]) -> List<Int> {
  require before.size == tree.count() and cooled.size == tree.count()
  claim every world: World, progress: Int {
    are_counted(tree, Start { world, before, progress, cooled }, result)
  }

  List.filled_by(tree.count(), at => match tree.nodes[at].cooldown {
    some(_) if before[at] is :finished | :concluded => 1
    some(length) if 0 < cooled[at] < length => cooled[at] + 1
    else => 0
  })
}

// A sequence with no action in it can only pass on tests alone, so its cooldown never starts.
pub fn can_start(tree: Tree, sequence: Size) -> Bool {
  require sequence < tree.count()
  claim result == can_cool_down(tree, sequence)

  if tree.nodes[sequence].cooldown is none { return false }
  for at in sequence..tree.count() {
    if tree.kind(at).takes_time() and tree.is_within(at, sequence) { return true }
  }

  false
}

pub spec fn can_cool_down(tree: Tree, at: Size) -> Bool {
  require at < tree.count()

  tree.nodes[at].cooldown is not none and holds_an_action(tree, at)
}

spec fn holds_an_action(tree: Tree, top: Size) -> Bool {
  any at in 0..tree.count() { tree.kind(at).takes_time() and tree.encloses(top, at) }
}

pub spec fn are_counted(tree: Tree, start: Start, cooling: [Int]) -> Bool {
  cooling.size == tree.count()
    and every at, count in cooling { count == laws.cooldown_tick(tree, start, at) }
}
