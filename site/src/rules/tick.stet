// One tick of a run, and what's meant by the claims that are made of each.
import ./conditions { World }
import ./cooldowns
import ./effects { Effect }
import ./laws { Start }
import ./status { Status }
import ./tree { Tree }
import ./wishing

// `world` has the levels that the tree was given. `wishes` has what each node would have answered,
// and `statuses` has what happened. `progress` counts the ticks that `action` has run for,
// including this one. `cooling` has which tick of its cooldown each node is on, or else 0.
pub data Tick {
  world: World,
  wishes: List<Status>,
  statuses: List<Status>,
  action: Size?,
  progress: Int,
  cooling: List<Int>,
}

// The action that will carry on at the next tick, unless it's interrupted.
pub fn Tick.unfinished(self) -> Size? {
  action = try @action
  if @statuses.get(action) == :running { action } else { none }
}

// The action that ran for the last of its ticks on this one.
pub fn Tick.finished(self) -> Size? {
  action = try @action
  if @statuses.get(action) == :finished { action } else { none }
}

pub fn Tick.is_cooling(self, at: Size) -> Bool { @cooling[at] > 0 }

// The effects that apply between this tick and the next.
pub fn Tick.effects(self, tree: Tree) -> [Effect] {
  action = @finished() else return []
  tree.nodes[action].effects
}

pub fn tick_before_the_first(tree: Tree) -> Tick {
  Tick {
    world: World {},
    wishes: [],
    statuses: List.filled(tree.count(), Status.skipped),
    action: none,
    progress: 0,
    cooling: List.filled(tree.count(), 0),
  }
}

pub spec fn runs_one_action(tree: Tree, tick: Tick) -> Bool {
  tick.statuses.size == tree.count()
    and (tick.action else 0) < tree.count()
    and every at, status in tick.statuses {
      (tree.kind(at).takes_time() and status.is_busy()) == (tick.action == at)
    }
}

pub spec fn stops_at_failures(tree: Tree, statuses: [Status]) -> Bool {
  statuses.size == tree.count() and every at, status in statuses {
    if status == :failed and tree.parent(at) is some(group) and tree.kind(group) is :sequence(_) {
      statuses[group] == :failed and every later in at + 1..tree.count() {
        tree.parent(later) != group or statuses[later] == :skipped
      }
    }
  }
}

pub spec fn heeds_its_tests(tree: Tree, world: World, statuses: [Status]) -> Bool {
  statuses.size == tree.count() and every at, status in statuses {
    if tree.kind(at) is :test(condition)
        and tree.parent(at) is some(group)
        and tree.kind(group) == :sequence(false) {
      status != :remembered and every later in at + 1..tree.count() {
        tree.parent(later) != group or statuses[later] == :skipped or condition.holds(world)
      }
    }
  }
}

pub spec fn ends_on_time(tree: Tree, tick: Tick) -> Bool {
  action = tick.action else return true
  action < tree.count() and match tree.kind(action) {
    :action(length, _) | :wait(length) =>
      1 <= tick.progress <= length and (tick.unfinished() is none) == (tick.progress == length)
    else => false
  }
}

// Only an action that has finished has any effects.
pub spec fn effects_due(tree: Tree, last: Tick) -> [Effect] {
  action = last.action else return []
  has_finished = action < tree.count() and last.statuses.get(action) == :finished
  if has_finished { tree.nodes[action].effects } else { [] }
}

pub spec fn follows_the_laws(tree: Tree, ticks: [Tick]) -> Bool {
  every now, tick in ticks { is_lawful_tick(tree, start_of(tree, ticks, now), tick) }
}

pub spec fn is_possible(tree: Tree, tick: Tick) -> Bool {
  any start: Start { is_lawful_tick(tree, start, tick) }
}

pub spec fn is_lawful_tick(tree: Tree, start: Start, tick: Tick) -> Bool {
  laws.is_lawful(tree, start, tick.statuses)
    and wishing.are_sound(tree, start, tick.wishes)
    and cooldowns.are_counted(tree, start, tick.cooling)
    and every at, status in tick.statuses { status == :skipped or status == tick.wishes[at] }
}

pub spec fn start_of(tree: Tree, ticks: [Tick], now: Size) -> Start {
  require now < ticks.size

  last = if now == 0 { tick_before_the_first(tree) } else { ticks[now - 1] }
  Start { world: ticks[now].world, last }
}

// Whether this tick's action is the one that the last tick left unfinished.
pub spec fn carries_on(ticks: [Tick], now: Size) -> Bool {
  0 < now < ticks.size
    and ticks[now].action is not none
    and ticks[now - 1].unfinished() == ticks[now].action
}

pub spec fn status_on(ticks: [Tick], now: Int, at: Size) -> Status {
  if 0 <= now < ticks.size and at < ticks[now].statuses.size {
    ticks[now].statuses[at]
  } else {
    :skipped
  }
}
