// Works out one tick in two passes. The first goes up the tree, and finds what each node would
// answer if it were asked. The second goes down, and finds which nodes are asked. A branch that
// would have run but wasn't asked has been crowded out, and this way that's there to be seen.
import ./conditions { World }
import ./laws { Start }
import ./status { Status }
import ./tree { Kind, Tree }

// `wishes` has what each node would have answered, and `statuses` has what happened.
pub data Decision { wishes: List<Status>, statuses: List<Status> }

// `before` has the last tick's statuses, and `progress` is how long its action had been running.
pub fn decide(tree: Tree, world: World, before: [Status], progress: Int) -> Decision {
  require before.size == tree.count()
  claim laws.is_lawful(tree, Start { world, before, progress }, result.statuses)

  wishes = gather_wishes(tree, world, before, progress)
  Decision { wishes, statuses: grant_wishes(tree, wishes) }
}

fn gather_wishes(tree: Tree, world: World, before: [Status], progress: Int) -> List<Status> {
  require before.size == tree.count()
  spec start = Start { world, before, progress }
  claim result.size == tree.count()
  claim every at in 0..tree.count() { is_sound_wish(tree, start, result, at) }

  var wishes = List.filled(tree.count(), Status.skipped)
  for at in reverse 0..tree.count() {
    invariant every done in at + 1..tree.count() { is_sound_wish(tree, start, wishes, done) }

    ticks_done = if before[at] == :running { progress } else { 0 }
    wishes[at] = match tree.kind(at) {
      _ if is_remembered(tree, before, at) => :remembered
      :test(condition) => if condition.holds(world) { :passed } else { :failed }
      :action(ticks, _) | :wait(ticks) => if ticks_done < ticks - 1 { :running } else { :finished }
      :priority | :sequence(_) => group_wish(tree, wishes, at)
    }
  }

  wishes
}

// A sequence that's under way doesn't repeat a child that took time. One that passed in no time is
// asked again, unless the sequence commits.
fn is_remembered(tree: Tree, before: [Status], at: Size) -> Bool {
  group = tree.parent(at) else return false
  :sequence(commits) = tree.kind(group) else return false
  before[group] == :running and before[at].is_success() and (commits or before[at] != :passed)
}

fn group_wish(tree: Tree, wishes: [Status], group: Size) -> Status {
  require group < tree.count() == wishes.size
  proved require every at, wish in wishes {
    tree.parent(at) != group or wish.was_asked() or goes_past(tree.kind(group), wish)
  }

  claim result.was_asked() and sums_up(tree, wishes, group, result)

  is_priority = tree.kind(group) == :priority
  child = deciding_child(tree, wishes, group)
    else return if is_priority { :failed } else { :passed }
  has_more_to_do = not is_priority and tree.nodes[child + 1..].any(node => node.parent == group)
  if wishes[child] == :finished and has_more_to_do { :running } else { wishes[child] }
}

// The first child that the group doesn't go past.
fn deciding_child(tree: Tree, wishes: [Status], group: Size) -> Size? {
  require group < tree.count() == wishes.size
  claim if result is some(child) {
    child < tree.count() and stops_at(tree, wishes, group, child)
  }

  claim if result is none { gets_to(tree, wishes, group, tree.count()) }

  for at in 0..tree.count() {
    if tree.parent(at) == group and not goes_past(tree.kind(group), wishes[at]) { return at }
  }

  none
}

pub fn goes_past(group: Kind, child: Status) -> Bool {
  if group == :priority { child == :failed } else { child is :passed | :remembered }
}

fn grant_wishes(tree: Tree, wishes: [Status]) -> List<Status> {
  require wishes.size == tree.count()
  claim result.size == tree.count()
  claim every at in 0..tree.count() { is_granted(tree, wishes, result, at) }

  var statuses = List<Status>()
  for at in 0..tree.count() {
    statuses.push(if is_reached(tree, wishes, statuses, at) { wishes[at] } else { :skipped })
  }

  statuses
}

fn is_reached(tree: Tree, wishes: [Status], statuses: [Status], at: Size) -> Bool {
  group = tree.parent(at) else return true
  statuses[group].was_asked() and at <= (deciding_child(tree, wishes, group) else at)
}

// What the first pass promises about a node.
spec fn is_sound_wish(tree: Tree, start: Start, wishes: [Status], at: Size) -> Bool {
  require at < tree.count() == wishes.size and wishes.size == start.before.size

  if laws.is_done(tree, start, at) { return wishes[at] == :remembered }
  if not wishes[at].was_asked() { return false }
  if not tree.kind(at).is_group() { return laws.answers_lawfully(tree, start, wishes, at) }
  sums_up(tree, wishes, at, wishes[at])
}

// Whether a group's wish agrees with that of the child where it stops.
spec fn sums_up(tree: Tree, wishes: [Status], group: Size, wish: Status) -> Bool {
  require group < tree.count() == wishes.size

  if gets_to(tree, wishes, group, tree.count()) {
    return wish == if tree.kind(group) == :priority { :failed } else { :passed }
  }

  any child in 0..tree.count() {
    stops_at(tree, wishes, group, child)
      and wish.is_busy() == wishes[child].is_busy()
      and (wish == :failed) == (wishes[child] == :failed)
      and (wish == :finished)
        == (wishes[child] == :finished and laws.ends_its_group(tree, group, child))
  }
}

spec fn stops_at(tree: Tree, wishes: [Status], group: Size, child: Size) -> Bool {
  require group < tree.count() and child < tree.count() == wishes.size

  tree.parent(child) == group
    and gets_to(tree, wishes, group, child)
    and not goes_past(tree.kind(group), wishes[child])
}

// What the second pass promises about a node.
spec fn is_granted(tree: Tree, wishes: [Status], statuses: [Status], at: Size) -> Bool {
  require at < statuses.size and at < tree.count() == wishes.size

  group = tree.parent(at) else return statuses[at] == wishes[at]
  is_its_turn = statuses[group].was_asked() and gets_to(tree, wishes, group, at)
  statuses[at] == if is_its_turn { wishes[at] } else { :skipped }
}

// Whether the group goes past every child that comes before the position `end`.
spec fn gets_to(tree: Tree, wishes: [Status], group: Size, end: Size) -> Bool {
  require group < tree.count() and end <= tree.count() == wishes.size

  every at in 0..end {
    tree.parent(at) != group or goes_past(tree.kind(group), wishes[at])
  }
}
