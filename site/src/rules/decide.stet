// Works out one tick in two passes. The first goes up the tree, and finds what each node would
// answer if it were asked. The second goes down, and finds which nodes are asked. A branch that
// would have run but wasn't asked has been crowded out, and this way that's there to be seen.
import ./conditions { World }
import ./cooldowns { are_counted }
import ./laws { Start }
import ./status { Status }
import ./tree { Tree }
import ./wishing { are_sound, gets_to, goes_past, is_sound_wish, stops_at, sums_up }

// `wishes` has what each node would have answered, and `statuses` has what happened. `cooling` has
// which tick of its cooldown each is on, or else 0.
pub data Decision { wishes: List<Status>, statuses: List<Status>, cooling: List<Int> }

// `before` has the last tick's statuses, `progress` is how long its action had been running, and
// `cooled` is how long each node had been cooling down.
pub fn decide(
  tree: Tree,
  world: World,
  before: [Status],
  progress: Int,
  cooled: [Int],
) -> Decision {
  require before.size == tree.count()
  spec start = Start { world, before, progress, cooled }
  claim laws.is_lawful(tree, start, result.statuses)
  claim are_sound(tree, start, result.wishes) and are_counted(tree, start, result.cooling)
  claim every at, status in result.statuses { status == :skipped or status == result.wishes[at] }

  cooling = cooldowns.next(tree, before, cooled)
  wishes = gather_wishes(tree, world, before, progress, cooled, cooling)
  Decision { wishes, statuses: grant_wishes(tree, wishes, cooling), cooling }
}

// The laws leave nothing open: no other statuses obey them, so they settle every box's light.
pub proof fn the_laws_leave_no_choice(
  tree: Tree,
  world: World,
  before: List<Status>,
  progress: Int,
  cooled: List<Int>,
  other: List<Status>,
) {
  require laws.is_lawful(tree, Start { world, before, progress, cooled }, other)
  claim if decide(tree, world, before, progress, cooled) returns decision {
    decision.statuses == other
  }

  if decide(tree, world, before, progress, cooled) returns decision {
    wishing.lawful_ticks_agree(
      tree,
      Start { world, before, progress, cooled },
      decision.wishes,
      decision.statuses,
      other,
      tree.count(),
    )
  }
}

fn gather_wishes(
  tree: Tree,
  world: World,
  before: [Status],
  progress: Int,
  cooled: [Int],
  cooling: [Int],
) -> List<Status> {
  require before.size == tree.count()
  spec start = Start { world, before, progress, cooled }
  proved require are_counted(tree, start, cooling)
  claim are_sound(tree, start, result)

  var wishes = List.filled(tree.count(), Status.skipped)
  for at in reverse 0..tree.count() {
    invariant every done in at + 1..tree.count() { is_sound_wish(tree, start, wishes, done) }

    ticks_done = if before[at] == :running { progress } else { 0 }
    wishes[at] = match tree.kind(at) {
      _ if is_remembered(tree, before, at) => :remembered
      _ if cooling[at] > 0 => :failed
      :test(condition) => if condition.holds(world) { :passed } else { :failed }
      :action(ticks, _) | :wait(ticks) => if ticks_done < ticks - 1 { :running } else { :finished }
      :priority | :sequence(_) => match group_wish(tree, wishes, at) {
        :passed | :concluded => if before[at] == :running { :concluded } else { :passed }
        wish => wish
      }
    }
  }

  wishes
}

// A sequence that's under way doesn't repeat a child that took time. One that passed in no time is
// asked again, unless the sequence commits.
fn is_remembered(tree: Tree, before: [Status], at: Size) -> Bool {
  group = tree.parent(at) else return false
  :sequence(commits) = tree.kind(group) else return false
  before[group] == :running and before[at].is_success() and (commits or before[at] != :passed)
}

fn group_wish(tree: Tree, wishes: [Status], group: Size) -> Status {
  require group < tree.count() == wishes.size
  proved require every at, wish in wishes {
    tree.parent(at) != group or wish.was_asked() or goes_past(tree.kind(group), wish)
  }

  claim result.was_asked() and sums_up(tree, wishes, group, result)

  is_priority = tree.kind(group) == :priority
  child = deciding_child(tree, wishes, group)
    else return if is_priority { :failed } else { :passed }
  if is_priority or wishes[child] != :finished { return wishes[child] }
  has_more_to_do = tree.nodes[child + 1..].any(node => node.parent == group)
  if has_more_to_do { :running } else { :finished }
}

// The first child that the group doesn't go past.
fn deciding_child(tree: Tree, wishes: [Status], group: Size) -> Size? {
  require group < tree.count() == wishes.size
  claim if result is some(child) {
    child < tree.count() and stops_at(tree, wishes, group, child)
  }

  claim if result is none { gets_to(tree, wishes, group, tree.count()) }

  for at in group + 1..tree.count() {
    if tree.parent(at) == group and not goes_past(tree.kind(group), wishes[at]) { return at }
  }

  none
}

fn grant_wishes(tree: Tree, wishes: [Status], cooling: [Int]) -> List<Status> {
  require wishes.size == tree.count() and cooling.size == tree.count()
  claim result.size == tree.count()
  claim every at in 0..tree.count() { is_granted(tree, wishes, cooling, result, at) }

  var statuses = List<Status>()

  // Whether each group was asked and isn't cooling down, and has gone past all of its children so
  // far.
  var goes_on = List<Bool>()
  for at, wish in wishes {
    invariant statuses.size == at and goes_on.size == at
    invariant every group, is_going in goes_on {
      is_going
        == (statuses[group].was_asked()
          and cooling[group] == 0
          and gets_to(tree, wishes, group, at))
    }

    var status = wish
    if tree.parent(at) is some(group) {
      if goes_on[group] {
        goes_on[group] = goes_past(tree.kind(group), wish)
      } else {
        status = :skipped
      }
    }

    statuses.push(status)
    goes_on.push(status.was_asked() and cooling[at] == 0)
  }

  statuses
}

// What the second pass promises about a node.
spec fn is_granted(
  tree: Tree,
  wishes: [Status],
  cooling: [Int],
  statuses: [Status],
  at: Size,
) -> Bool {
  require at < statuses.size and at < tree.count() == wishes.size and cooling.size == wishes.size

  group = tree.parent(at) else return statuses[at] == wishes[at]
  is_its_turn =
    statuses[group].was_asked() and cooling[group] == 0 and gets_to(tree, wishes, group, at)
  statuses[at] == if is_its_turn { wishes[at] } else { :skipped }
}
