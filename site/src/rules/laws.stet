// What one tick of a behavior tree means, stated with no regard to how it's worked out.
// decide.stet is proved to obey these laws, and only one tick can. The other proofs rest on them.
import ./conditions { World }
import ./status { Status }
import ./tick { Tick }
import ./tree { Tree, nests }

part proofs/laws

// All that a tick depends on: its levels, and the tick before.
pub spec data Start { world: World, last: Tick }

// `now` has each node's status on this tick.
pub spec fn is_lawful(tree: Tree, start: Start, now: [Status]) -> Bool {
  start.last.statuses.size == tree.count()
    and now.size == tree.count()
    and every at in 0..tree.count() {
      is_reached_lawfully(tree, start, now, at)
        and is_remembered_lawfully(tree, start, now, at)
        and answers_lawfully(tree, start, now, at)
    }
}

// The same, but only the nodes in one branch have to answer lawfully.
pub spec fn is_lawful_within(tree: Tree, start: Start, now: [Status], branch: Size) -> Bool {
  start.last.statuses.size == tree.count()
    and now.size == tree.count()
    and every at in 0..tree.count() {
      is_reached_lawfully(tree, start, now, at)
        and is_remembered_lawfully(tree, start, now, at)
        and (not tree.encloses(branch, at) or answers_lawfully(tree, start, now, at))
    }
}

// A node is reached just when its group was asked and isn't cooling down, and every earlier child
// let the group go on. A priority goes on after a failure, and a sequence only after a success that
// left the tick free.
pub spec fn is_reached_lawfully(tree: Tree, start: Start, now: [Status], at: Size) -> Bool {
  require at < tree.count() == now.size

  group = tree.parent(at) else return now[at].was_asked()
  is_its_turn = every earlier in 0..at {
    if tree.parent(earlier) == group {
      if tree.kind(group) == :priority {
        now[earlier] == :failed
      } else {
        now[earlier].is_success() and not now[earlier].is_busy()
      }
    }
  }

  (now[at] != :skipped)
    == (now[group].was_asked() and not is_cooling(tree, start, group) and is_its_turn)
}

pub spec fn is_remembered_lawfully(tree: Tree, start: Start, now: [Status], at: Size) -> Bool {
  require at < tree.count() == now.size and now.size == start.last.statuses.size

  now[at] == :skipped or (now[at] == :remembered) == is_done(tree, start, at)
}

// Only a sequence that's under way remembers its children. It has to remember one that took time,
// and it remembers one that passed in no time just if it commits. The rest are asked again.
pub spec fn is_done(tree: Tree, start: Start, at: Size) -> Bool {
  require at < tree.count() == start.last.statuses.size

  group = tree.parent(at) else return false
  tree.kind(group) is :sequence(_)
    and start.last.statuses[group] == :running
    and match start.last.statuses[at] {
      :finished | :concluded | :remembered => true
      :passed => tree.kind(group) == :sequence(true)
      :skipped | :failed | :running => false
    }
}

pub spec fn is_cooling(tree: Tree, start: Start, at: Size) -> Bool {
  require at < tree.count()

  cooldown_tick(tree, start, at) > 0
}

// Which tick of its cooldown a node is on, or else 0. A cooldown starts after a success that took
// time, and goes on whether or not the node is asked.
pub spec fn cooldown_tick(tree: Tree, start: Start, at: Size) -> Int {
  require at < tree.count()

  length = tree.nodes[at].cooldown else return 0
  if start.last.statuses.get(at) is some(:finished | :concluded) { return 1 }
  if start.last.cooling.get(at) is some(done) and 0 < done < length { done + 1 } else { 0 }
}

// A test says whether its condition holds. An action takes the tick, and finishes on its last one.
// A sequence that's cooling down fails.
pub spec fn answers_lawfully(tree: Tree, start: Start, now: [Status], at: Size) -> Bool {
  require at < tree.count() == now.size and now.size == start.last.statuses.size

  if not now[at].was_asked() { return true }
  if is_cooling(tree, start, at) { return now[at] == :failed }
  match tree.kind(at) {
    :test(condition) => now[at] == if condition.holds(start.world) { :passed } else { :failed }
    :action(length, _) | :wait(length) => now[at]
      == if ticks_used(start, at) >= length { :finished } else { :running }
    :priority | :sequence(_) =>
      follows_its_children(tree, now, at) and owns_up_to_its_time(start.last.statuses[at], now[at])
  }
}

// A group that succeeds and leaves the tick free has only passed in no time if it wasn't under way.
pub spec fn owns_up_to_its_time(before: Status, now: Status) -> Bool {
  now != if before == :running { :passed } else { :concluded }
}

// How long an action has run for, if it runs on this tick. It starts over unless the last tick left
// it running.
pub spec fn ticks_used(start: Start, action: Size) -> Int {
  if start.last.statuses.get(action) == :running { start.last.progress + 1 } else { 1 }
}

// A group is busy just when a child is. A priority fails just when all of its children do, and a
// sequence when any of them does. A priority finishes with any child, and a sequence with its last.
pub spec fn follows_its_children(tree: Tree, now: [Status], group: Size) -> Bool {
  require group < tree.count() == now.size

  is_busy = any at in 0..tree.count() { tree.parent(at) == group and now[at].is_busy() }
  has_failed = if tree.kind(group) == :priority {
    every at in 0..tree.count() { tree.parent(at) != group or now[at] == :failed }
  } else {
    any at in 0..tree.count() { tree.parent(at) == group and now[at] == :failed }
  }

  has_finished = any at in 0..tree.count() {
    tree.parent(at) == group and now[at] == :finished and ends_its_group(tree, group, at)
  }

  now[group].is_busy() == is_busy
    and (now[group] == :failed) == has_failed
    and (now[group] == :finished) == has_finished
}

pub spec fn ends_its_group(tree: Tree, group: Size, child: Size) -> Bool {
  require group < tree.count()

  tree.kind(group) == :priority
    or every later in child + 1..tree.count() { tree.parent(later) != group }
}
