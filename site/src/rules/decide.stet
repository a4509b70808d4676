// Works out one tick in two passes. The first goes up the tree, and finds what each node would
// answer if it were asked. The second goes down, and finds which nodes are asked. A branch that
// would have run but wasn't asked has been crowded out, and this way that's there to be seen.
import ./conditions { World }
import ./cooldowns { are_counted }
import ./laws { Start }
import ./status { Status }
import ./tick { Tick, ends_on_time, is_lawful_tick, runs_one_action, stops_at_failures }
import ./tree { Tree }
import ./wishing { agrees_with_its_stop, are_sound, gets_to, goes_past, is_sound_wish, stops_at }

// The tick that follows `last`, with the levels in `world`.
pub fn decide(tree: Tree, world: World, last: Tick) -> Tick {
  require last.statuses.size == tree.count()
  spec start = Start { world, last }
  claim identical(result.world, world) and is_lawful_tick(tree, start, result)
  claim runs_one_action(tree, result) and stops_at_failures(tree, result.statuses)
  claim if ends_on_time(tree, last) and runs_one_action(tree, last) { ends_on_time(tree, result) }

  cooling = cooldowns.next(tree, last)
  wishes = gather_wishes(tree, world, last, cooling)
  statuses = grant_wishes(tree, wishes, cooling)
  prove laws.is_lawful(tree, start, statuses)
  action = busy_action(tree, statuses)
  prove every at, status in statuses {
    if action is some(first) and first < at { not status.is_busy() }
  } by {
    laws.only_one_action_runs(tree, start, statuses, action else 0, at)
  }

  progress = if action == last.unfinished() { last.progress + 1 } else { 1 }
  Tick { world, wishes, statuses, action, progress, cooling }
}

// The laws leave nothing open: no other statuses obey them, so they settle every box's light.
pub proof fn the_laws_leave_no_choice(tree: Tree, world: World, last: Tick, other: List<Status>) {
  spec start = Start { world, last }

  require laws.is_lawful(tree, start, other)

  claim if decide(tree, world, last) returns tick { tick.statuses == other }

  if decide(tree, world, last) returns tick {
    wishing.lawful_ticks_agree(tree, start, tick.wishes, tick.statuses, other, tree.count())
  }
}

fn gather_wishes(tree: Tree, world: World, last: Tick, cooling: [Int]) -> List<Status> {
  require last.statuses.size == tree.count()
  spec start = Start { world, last }
  proved require are_counted(tree, start, cooling)
  claim are_sound(tree, start, result)

  var wishes = List.filled(tree.count(), Status.skipped)
  for at in reverse 0..tree.count() {
    invariant every done in at + 1..tree.count() { is_sound_wish(tree, start, wishes, done) }

    was_running = last.statuses[at] == :running
    ticks_done = if was_running { last.progress } else { 0 }
    wishes[at] = match tree.kind(at) {
      _ if is_remembered(tree, last, at) => :remembered
      _ if cooling[at] > 0 => :failed
      :test(condition) => if condition.holds(world) { :passed } else { :failed }
      :action(ticks, _) | :wait(ticks) => if ticks_done < ticks - 1 { :running } else { :finished }
      :priority | :sequence(_) => match group_wish(tree, wishes, at) {
        :passed | :concluded => if was_running { :concluded } else { :passed }
        wish => wish
      }
    }
  }

  wishes
}

// A sequence that's under way doesn't repeat a child that took time. One that passed in no time is
// asked again, unless the sequence commits.
fn is_remembered(tree: Tree, last: Tick, at: Size) -> Bool {
  group = tree.parent(at) else return false
  :sequence(commits) = tree.kind(group) else return false
  status = last.statuses[at]
  last.statuses[group] == :running and status.is_success() and (commits or status != :passed)
}

fn group_wish(tree: Tree, wishes: [Status], group: Size) -> Status {
  require group < tree.count() == wishes.size
  proved require every at, wish in wishes {
    tree.parent(at) != group or wish.was_asked() or goes_past(tree.kind(group), wish)
  }

  claim result.was_asked() and agrees_with_its_stop(tree, wishes, group, result)

  is_priority = tree.kind(group) == :priority
  child = deciding_child(tree, wishes, group)
    else return if is_priority { :failed } else { :passed }
  if is_priority or wishes[child] != :finished { return wishes[child] }
  has_more_to_do = tree.nodes[child + 1..].any(node => node.parent == group)
  if has_more_to_do { :running } else { :finished }
}

// The first child that the group doesn't go past.
fn deciding_child(tree: Tree, wishes: [Status], group: Size) -> Size? {
  require group < tree.count() == wishes.size
  claim if result is some(child) {
    child < tree.count() and stops_at(tree, wishes, group, child)
  }

  claim if result is none { gets_to(tree, wishes, group, tree.count()) }

  for at in group + 1..tree.count() {
    if tree.parent(at) == group and not goes_past(tree.kind(group), wishes[at]) { return at }
  }

  none
}

fn grant_wishes(tree: Tree, wishes: [Status], cooling: [Int]) -> List<Status> {
  require wishes.size == tree.count() and cooling.size == tree.count()
  claim result.size == tree.count()
  claim every at in 0..tree.count() { is_granted(tree, wishes, cooling, result, at) }

  var statuses = List<Status>()

  // Whether each group was asked and isn't cooling down, and has gone past all of its children so
  // far.
  var goes_on = List<Bool>()
  for at, wish in wishes {
    invariant statuses.size == at and goes_on.size == at
    invariant every group, is_going in goes_on {
      is_going
        == (statuses[group].was_asked()
          and cooling[group] == 0
          and gets_to(tree, wishes, group, at))
    }

    var status = wish
    if tree.parent(at) is some(group) {
      if goes_on[group] {
        goes_on[group] = goes_past(tree.kind(group), wish)
      } else {
        status = :skipped
      }
    }

    statuses.push(status)
    goes_on.push(status.was_asked() and cooling[at] == 0)
  }

  statuses
}

fn busy_action(tree: Tree, statuses: [Status]) -> Size? {
  for at, status in statuses {
    if status.is_busy() and tree.kind(at).takes_time() { return at }
  }

  none
}

// What the second pass promises about a node.
spec fn is_granted(
  tree: Tree,
  wishes: [Status],
  cooling: [Int],
  statuses: [Status],
  at: Size,
) -> Bool {
  require at < statuses.size and at < tree.count() == wishes.size and cooling.size == wishes.size

  group = tree.parent(at) else return statuses[at] == wishes[at]
  is_its_turn =
    statuses[group].was_asked() and cooling[group] == 0 and gets_to(tree, wishes, group, at)
  statuses[at] == if is_its_turn { wishes[at] } else { :skipped }
}
