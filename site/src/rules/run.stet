// Runs a creature through a timeline. The brief's rules about a run are claimed on `play`.
import ./conditions { World }
import ./cooldowns
import ./decide { decide }
import ./effects { Effect }
import ./laws { Start }
import ./levels
import ./project { Fact, have_their_own_ids }
import ./status { Status }
import ./tree { Tree, nests }
import ./wishing

// `world` has the levels that the tree was given. `progress` counts the ticks that `action` has run
// for, including this one. `cooling` has which tick of its cooldown each node is on, or else 0.
pub data Tick {
  world: World,
  wishes: List<Status>,
  statuses: List<Status>,
  action: Size?,
  progress: Int,
  cooling: List<Int>,
}

pub type Change = started | finished | stopped
pub data Event { tick: Size, action: Size, change: Change }
pub data Run { ticks: List<Tick>, log: List<Event> }

// `painting` has the levels that were painted on each tick.
pub fn play(tree: Tree, facts: [Fact], painting: [World]) -> Run {
  claim result.ticks.size == painting.size and follows_the_laws(tree, result.ticks)

  // The levels start as they're painted, and go on by the effects of the actions that finish.
  claim if have_their_own_ids(facts) {
    every now in 0..painting.size { has_its_levels(tree, facts, painting, result.ticks, now) }
  }

  // At most one action runs on any tick, and it's the one that the tick names.
  claim every tick in result.ticks { runs_one_action(tree, tick) }

  // A sequence never advances past a failed child.
  claim every tick in result.ticks { stops_at_failures(tree, tick.statuses) }

  // Unless a sequence commits, it's only past a test on the ticks when that test holds.
  claim every tick in result.ticks { heeds_its_tests(tree, tick.world, tick.statuses) }

  // An action finishes after just its number of ticks in a row, and starts over if it's
  // interrupted.
  claim every now in 0..painting.size { keeps_time(tree, result.ticks, now) }

  // Every interrupted action is stopped, and nothing starts until the last action has ended.
  claim every now in 0..painting.size { is_logged(result.ticks, result.log, now) }
  claim takes_turns(result.log)
  claim every at in 1..result.log.size { result.log[at - 1].tick <= result.log[at].tick }

  // No action is reported as interrupted unless it was.
  claim every event in result.log {
    event.change != :stopped or is_interruption(result.ticks, event)
  }

  // The log has every start, finish and stop once, in order, and has nothing else.
  claim has_a_true_log(result)

  var ticks = List<Tick>(), log = List<Event>(), last = tick_before_the_first(tree)
  for now, painted in painting {
    invariant last == if now == 0 { tick_before_the_first(tree) } else { ticks[now - 1] }

    // The only action that the log leaves open is the one that the last tick didn't finish.
    invariant takes_turns(log) and open_action(log) == last.unfinished()
    invariant every done in 0..now { is_logged(ticks, log, done) }
    invariant every event in log { event.tick < now }
    invariant every event in log { has_happened(ticks, event) }
    invariant is_in_order(log)
    invariant ends_on_time(tree, last) and runs_one_action(tree, last)
    invariant every done in 0..now { keeps_time(tree, ticks, done) }
    invariant if have_their_own_ids(facts) {
      every done in 0..now { has_its_levels(tree, facts, painting, ticks, done) }
    }

    world = if now == 0 {
      painted
    } else {
      levels.next(facts, painting, now, last.world, last.effects(tree))
    }

    tick = next_tick(tree, world, last)
    record(edit log, now, last.unfinished(), tick)
    ticks.push(tick)
    last = tick
  }

  Run { ticks, log }
}

// How the tick `now` would have gone without the effects of the action that finished on `last`.
pub fn without_effects(
  tree: Tree,
  facts: [Fact],
  painting: [World],
  now: Size,
  last: Tick,
) -> Tick {
  claim is_lawful_tick(tree, start_after(last, result.world), result)
  claim runs_one_action(tree, result)
  claim if have_their_own_ids(facts) {
    levels.take_two_steps(facts, painting, now, last.world, [], result.world)
  }

  next_tick(tree, levels.next(facts, painting, now, last.world, []), last)
}

// The boxes that are lit are just the tick's action and the groups around it.
pub proof fn the_running_branch_is_lit(
  tree: Tree,
  facts: List<Fact>,
  painting: List<World>,
  at: Size,
) {
  require at < tree.count()
  claim if play(tree, facts, painting) returns played {
    every tick in played.ticks {
      tick.statuses[at].is_busy() == (tick.action is some(action) and tree.encloses(at, action))
    }
  }

  if play(tree, facts, painting) returns played {
    prove every now, tick in played.ticks {
      tick.statuses[at].is_busy() == (tick.action is some(action) and tree.encloses(at, action))
    } by {
      busy_nodes_hold_the_action(tree, start_of(tree, played.ticks, now), tick, at)
      if tick.action is some(action) and tree.encloses(at, action) {
        laws.groups_share_in_being_busy(
          tree,
          start_of(tree, played.ticks, now),
          tick.statuses,
          at,
          action,
        )
      }
    }
  }
}

// A sequence that's under way doesn't go back to a child that took time, however that ended.
pub proof fn no_step_is_repeated(tree: Tree, facts: List<Fact>, painting: List<World>, now: Size) {
  require 0 < now < painting.size
  claim if play(tree, facts, painting) returns played { repeats_no_step(tree, played.ticks, now) }

  if play(tree, facts, painting) returns played {
    prove is_lawful_tick(tree, start_of(tree, played.ticks, now - 1), played.ticks[now - 1])
    prove is_lawful_tick(tree, start_of(tree, played.ticks, now), played.ticks[now])
  }
}

// Whether an action in this node ran on any tick.
pub fn Run.lights(self, at: Size) -> Bool {
  claim result == is_ever_lit(self, at)

  @ticks.any(tick => tick.statuses[at].is_busy())
}

// The action that will carry on at the next tick, unless it's interrupted.
pub fn Tick.unfinished(self) -> Size? {
  action = try @action
  if @statuses.get(action) == :running { action } else { none }
}

// The action that ran for the last of its ticks on this one.
pub fn Tick.finished(self) -> Size? {
  action = try @action
  if @statuses.get(action) == :finished { action } else { none }
}

pub fn Tick.is_cooling(self, at: Size) -> Bool { @cooling[at] > 0 }

// The effects that apply between this tick and the next.
pub fn Tick.effects(self, tree: Tree) -> [Effect] {
  action = @finished() else return []
  tree.nodes[action].effects
}

fn tick_before_the_first(tree: Tree) -> Tick {
  Tick {
    world: World {},
    wishes: [],
    statuses: List.filled(tree.count(), Status.skipped),
    action: none,
    progress: 0,
    cooling: List.filled(tree.count(), 0),
  }
}

fn next_tick(tree: Tree, world: World, last: Tick) -> Tick {
  claim identical(result.world, world) and is_lawful_tick(tree, start_after(last, world), result)
  claim runs_one_action(tree, result) and stops_at_failures(tree, result.statuses)
  claim if ends_on_time(tree, last) and runs_one_action(tree, last) { ends_on_time(tree, result) }

  decision = decide(tree, world, last.statuses, last.progress, last.cooling)
  action = busy_action(tree, decision.statuses)
  prove every at, status in decision.statuses {
    if action is some(first) and first < at { not status.is_busy() }
  } by {
    laws.only_one_action_runs(tree, start_after(last, world), decision.statuses, action else 0, at)
  }

  progress = if action == last.unfinished() { last.progress + 1 } else { 1 }
  Tick {
    world,
    wishes: decision.wishes,
    statuses: decision.statuses,
    action,
    progress,
    cooling: decision.cooling,
  }
}

fn busy_action(tree: Tree, statuses: [Status]) -> Size? {
  for at, status in statuses {
    if status.is_busy() and tree.kind(at).takes_time() { return at }
  }

  none
}

// Logs what happens on the tick `now`. `open` is the action that the tick before left unfinished.
fn record(edit log: List<Event>, now: Size, open: Size?, tick: Tick) {
  if open is some(action) and tick.action != open {
    log.push(Event { tick: now, action, change: :stopped })
  }

  action = tick.action else return
  if tick.action != open { log.push(Event { tick: now, action, change: :started }) }
  if tick.unfinished() is none { log.push(Event { tick: now, action, change: :finished }) }
}

pub spec fn follows_the_laws(tree: Tree, ticks: [Tick]) -> Bool {
  every now, tick in ticks { is_lawful_tick(tree, start_of(tree, ticks, now), tick) }
}

pub spec fn has_its_levels(
  tree: Tree,
  facts: [Fact],
  painting: [World],
  ticks: [Tick],
  now: Size,
) -> Bool {
  require now < ticks.size and now < painting.size

  if now == 0 { return identical(ticks[0].world, painting[0]) }
  last = ticks[now - 1]
  levels.take_two_steps(facts, painting, now, last.world, effects_due(tree, last), ticks[now].world)
}

// Only an action that has finished has any effects.
pub spec fn effects_due(tree: Tree, last: Tick) -> [Effect] {
  action = last.action else return []
  has_finished = action < tree.count() and last.statuses.get(action) == :finished
  if has_finished { tree.nodes[action].effects } else { [] }
}

pub spec fn is_ever_lit(run: Run, at: Size) -> Bool {
  any tick in run.ticks { at < tick.statuses.size and tick.statuses[at].is_busy() }
}

pub spec fn are_lawful(tree: Tree, runs: [Run]) -> Bool {
  every played in runs {
    every tick in played.ticks { is_possible(tree, tick) }
  }
}

pub spec fn is_possible(tree: Tree, tick: Tick) -> Bool {
  any start: Start { is_lawful_tick(tree, start, tick) }
}

pub spec fn is_lawful_tick(tree: Tree, start: Start, tick: Tick) -> Bool {
  laws.is_lawful(tree, start, tick.statuses)
    and wishing.are_sound(tree, start, tick.wishes)
    and cooldowns.are_counted(tree, start, tick.cooling)
    and every at, status in tick.statuses { status == :skipped or status == tick.wishes[at] }
}

pub spec fn start_of(tree: Tree, ticks: [Tick], now: Size) -> Start {
  require now < ticks.size

  start_after(if now == 0 { tick_before_the_first(tree) } else { ticks[now - 1] }, ticks[now].world)
}

spec fn start_after(last: Tick, world: World) -> Start {
  Start { world, before: last.statuses, progress: last.progress, cooled: last.cooling }
}

spec fn keeps_time(tree: Tree, ticks: [Tick], now: Size) -> Bool {
  require now < ticks.size

  tick = ticks[now]
  if tick.action is none { return true }
  ends_on_time(tree, tick)
    and tick.progress == if carries_on(ticks, now) { ticks[now - 1].progress + 1 } else { 1 }
}

spec fn ends_on_time(tree: Tree, tick: Tick) -> Bool {
  action = tick.action else return true
  action < tree.count() and match tree.kind(action) {
    :action(length, _) | :wait(length) =>
      1 <= tick.progress <= length and (tick.unfinished() is none) == (tick.progress == length)
    else => false
  }
}

spec fn repeats_no_step(tree: Tree, ticks: [Tick], now: Size) -> Bool {
  every at in 0..tree.count() {
    if tree.parent(at) is some(group) and status_on(ticks, now - 1, group) == :running {
      not (has_had_its_time(ticks, now - 1, at) and status_on(ticks, now, at).was_asked())
    }
  }
}

// Whether a node has succeeded by this tick, and didn't do so just by being asked on it.
spec fn has_had_its_time(ticks: [Tick], now: Int, at: Size) -> Bool {
  status = status_on(ticks, now, at)
  status.is_success()
    and (status.is_busy() or not status.was_asked() or status_on(ticks, now - 1, at) == :running)
}

pub spec fn status_on(ticks: [Tick], now: Int, at: Size) -> Status {
  if 0 <= now < ticks.size and at < ticks[now].statuses.size {
    ticks[now].statuses[at]
  } else {
    :skipped
  }
}

spec fn heeds_its_tests(tree: Tree, world: World, statuses: [Status]) -> Bool {
  statuses.size == tree.count() and every at, status in statuses {
    if tree.kind(at) is :test(condition)
        and tree.parent(at) is some(group)
        and tree.kind(group) == :sequence(false) {
      status != :remembered and every later in at + 1..tree.count() {
        tree.parent(later) != group or statuses[later] == :skipped or condition.holds(world)
      }
    }
  }
}

spec fn runs_one_action(tree: Tree, tick: Tick) -> Bool {
  tick.statuses.size == tree.count()
    and (tick.action else 0) < tree.count()
    and every at, status in tick.statuses {
      (tree.kind(at).takes_time() and status.is_busy()) == (tick.action == at)
    }
}

spec fn stops_at_failures(tree: Tree, statuses: [Status]) -> Bool {
  statuses.size == tree.count() and every at, status in statuses {
    if status == :failed and tree.parent(at) is some(group) and tree.kind(group) is :sequence(_) {
      statuses[group] == :failed and every later in at + 1..tree.count() {
        tree.parent(later) != group or statuses[later] == :skipped
      }
    }
  }
}

pub spec fn has_a_true_log(run: Run) -> Bool {
  takes_turns(run.log)
    and is_in_order(run.log)
    and (every event in run.log { has_happened(run.ticks, event) })
    and every now in 0..run.ticks.size { is_logged(run.ticks, run.log, now) }
}

spec fn has_happened(ticks: [Tick], event: Event) -> Bool {
  event.tick < ticks.size and match event.change {
    :stopped => is_interruption(ticks, event)
    :started => ticks[event.tick].action == event.action and not carries_on(ticks, event.tick)
    :finished => ticks[event.tick].action == event.action and ticks[event.tick].unfinished() is none
  }
}

// Whether this tick's action is the one that the last tick left unfinished.
pub spec fn carries_on(ticks: [Tick], now: Size) -> Bool {
  0 < now < ticks.size
    and ticks[now].action is not none
    and ticks[now - 1].unfinished() == ticks[now].action
}

spec fn is_in_order(log: [Event]) -> Bool {
  every later in 0..log.size {
    every earlier in 0..later { moment(log[earlier]) < moment(log[later]) }
  }
}

// Within a tick, a stop comes before a start, and a start before a finish.
spec fn moment(event: Event) -> Int {
  3 * event.tick + match event.change {
    :stopped => 0
    :started => 1
    :finished => 2
  }
}

// Whether the log has the stop, the start and the finish that the tick `now` calls for.
spec fn is_logged(ticks: [Tick], log: [Event], now: Size) -> Bool {
  require now < ticks.size

  open = if now == 0 { none } else { ticks[now - 1].unfinished() }
  has_stop = if open is some(action) { log.has(Event { tick: now, action, change: :stopped }) }
  has_start = if ticks[now].action is some(action) {
    log.has(Event { tick: now, action, change: :started })
  }

  has_finish = if ticks[now].action is some(action) and ticks[now].unfinished() is none {
    log.has(Event { tick: now, action, change: :finished })
  }

  has_finish and (open == ticks[now].action or (has_stop and has_start))
}

spec fn is_interruption(ticks: [Tick], event: Event) -> Bool {
  0 < event.tick < ticks.size
    and ticks[event.tick - 1].unfinished() == event.action
    and ticks[event.tick].action != event.action
}

// Starts and ends alternate, and each end is of the action that has just started.
spec fn takes_turns(log: [Event]) -> Bool {
  every at, event in log {
    if at % 2 == 0 {
      event.change == :started
    } else {
      event.change != :started and event.action == log[at - 1].action
    }
  }
}

// The action that the log has started and not yet ended.
spec fn open_action(log: [Event]) -> Size? {
  if log.size % 2 == 1 { log[log.size - 1].action } else { none }
}

proof fn busy_nodes_hold_the_action(tree: Tree, start: Start, tick: Tick, at: Size) {
  require at < tree.count() and laws.is_lawful(tree, start, tick.statuses)
  require runs_one_action(tree, tick)
  claim if tick.statuses[at].is_busy() { tick.action is some(action) and tree.encloses(at, action) }
  decreases tree.count() - at

  prove every child in 0..tree.count() {
    if tree.parent(child) == at and tick.statuses[child].is_busy() {
      tick.action is some(action) and tree.encloses(at, action)
    }
  } by {
    busy_nodes_hold_the_action(tree, start, tick, child)
    nests(tree, at, child, tick.action else 0)
  }
}
