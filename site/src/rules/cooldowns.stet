// How a sequence's cooldown starts and counts, from one tick to the next.
import ./conditions { World }
import ./laws { Start }
import ./status { Status }
import ./tree { Tree }

// Which tick of its cooldown each node is on, or else 0. `cooled` has the same for the last tick,
// and `before` has that tick's statuses.
pub fn next(tree: Tree, before: [Status], cooled: [Int]) -> List<Int> {
  require before.size == tree.count() and cooled.size == tree.count()
  claim every world: World, progress: Int {
    are_counted(tree, Start { world, before, progress, cooled }, result)
  }

  List.filled_by(tree.count(), at => match tree.nodes[at].cooldown {
    some(_) if before[at] is :finished | :concluded => 1
    some(length) if 0 < cooled[at] < length => cooled[at] + 1
    else => 0
  })
}

pub spec fn are_counted(tree: Tree, start: Start, cooling: [Int]) -> Bool {
  cooling.size == tree.count()
    and every at, count in cooling { count == laws.cooldown_tick(tree, start, at) }
}
