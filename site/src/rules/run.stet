// Runs a creature through a timeline. The first three of SPEC.md's four rules open `play`, and the
// fourth opens reach.stet.
import ./conditions { World }
import ./decide { decide }
import ./events { Event, has_a_true_log }
import ./laws { Start }
import ./levels { has_its_levels }
import ./project { Fact, have_their_own_ids }
import ./tick {
  Tick, carries_on, ends_on_time, follows_the_laws, heeds_its_tests, is_lawful_tick, is_possible,
  runs_one_action, start_of, status_on, stops_at_failures, tick_before_the_first,
}
import ./tree { Tree }

pub data Run { ticks: List<Tick>, log: List<Event> }

// `painting` has the levels that were painted on each tick.
pub fn play(tree: Tree, facts: [Fact], painting: [World]) -> Run {
  // SPEC.md: At most one action runs on any tick.
  claim every tick in result.ticks { runs_one_action(tree, tick) }

  // SPEC.md: An interrupted action is stopped before another begins.
  claim has_a_true_log(result)

  // SPEC.md: A sequence never advances past a failed child.
  claim every tick in result.ticks { stops_at_failures(tree, tick.statuses) }

  claim result.ticks.size == painting.size and follows_the_laws(tree, result.ticks)

  // The levels start as they're painted, and go on by the effects of the actions that finish.
  claim if have_their_own_ids(facts) {
    every now in 0..painting.size { has_its_levels(tree, facts, painting, result.ticks, now) }
  }

  // Unless a sequence commits, it's only past a test on the ticks when that test holds.
  claim every tick in result.ticks { heeds_its_tests(tree, tick.world, tick.statuses) }

  // An action finishes after just its number of ticks in a row, and starts over if it's
  // interrupted.
  claim every now in 0..painting.size { keeps_time(tree, result.ticks, now) }

  var ticks = List<Tick>(), log = List<Event>(), last = tick_before_the_first(tree)
  for now, painted in painting {
    invariant last == if now == 0 { tick_before_the_first(tree) } else { ticks[now - 1] }

    // The only action that the log leaves open is the one that the last tick didn't finish.
    invariant events.takes_turns(log) and events.open_action(log) == last.unfinished()
    invariant every done in 0..now { events.is_logged(ticks, log, done) }
    invariant every event in log { event.tick < now }
    invariant every event in log { events.is_true_event(ticks, event) }
    invariant events.is_in_order(log)
    invariant ends_on_time(tree, last) and runs_one_action(tree, last)
    invariant every done in 0..now { keeps_time(tree, ticks, done) }
    invariant if have_their_own_ids(facts) {
      every done in 0..now { has_its_levels(tree, facts, painting, ticks, done) }
    }

    world = if now == 0 {
      painted
    } else {
      levels.next(facts, painting, now, last.world, last.effects(tree))
    }

    tick = decide(tree, world, last)
    events.record(edit log, now, last.unfinished(), tick)
    ticks.push(tick)
    last = tick
  }

  Run { ticks, log }
}

// How the tick `now` would have gone without the effects of the action that finished on `last`.
pub fn without_effects(
  tree: Tree,
  facts: [Fact],
  painting: [World],
  now: Size,
  last: Tick,
) -> Tick {
  claim is_lawful_tick(tree, Start { world: result.world, last }, result)
  claim runs_one_action(tree, result)
  claim if have_their_own_ids(facts) {
    levels.take_two_steps(facts, painting, now, last.world, [], result.world)
  }

  decide(tree, levels.next(facts, painting, now, last.world, []), last)
}

// The boxes that are lit are just the tick's action and the groups around it.
pub proof fn the_running_branch_is_lit(
  tree: Tree,
  facts: List<Fact>,
  painting: List<World>,
  at: Size,
) {
  require at < tree.count()
  claim if play(tree, facts, painting) returns played {
    every tick in played.ticks {
      tick.statuses[at].is_busy() == (tick.action is some(action) and tree.encloses(at, action))
    }
  }

  if play(tree, facts, painting) returns played {
    prove every now, tick in played.ticks {
      tick.statuses[at].is_busy() == (tick.action is some(action) and tree.encloses(at, action))
    } by {
      laws.busy_nodes_hold_an_action(tree, start_of(tree, played.ticks, now), tick.statuses, at)
      if tick.action is some(action) and tree.encloses(at, action) {
        laws.groups_share_in_being_busy(
          tree,
          start_of(tree, played.ticks, now),
          tick.statuses,
          at,
          action,
        )
      }
    }
  }
}

// A sequence that's under way doesn't go back to a child that took time, however that ended.
pub proof fn no_step_is_repeated(tree: Tree, facts: List<Fact>, painting: List<World>, now: Size) {
  require 0 < now < painting.size
  claim if play(tree, facts, painting) returns played { repeats_no_step(tree, played.ticks, now) }

  if play(tree, facts, painting) returns played {
    prove is_lawful_tick(tree, start_of(tree, played.ticks, now - 1), played.ticks[now - 1])
    prove is_lawful_tick(tree, start_of(tree, played.ticks, now), played.ticks[now])
  }
}

// Whether an action in this node ran on any tick.
pub fn Run.lights(self, at: Size) -> Bool {
  claim result == is_ever_lit(self, at)

  @ticks.any(tick => tick.statuses[at].is_busy())
}

pub spec fn is_ever_lit(run: Run, at: Size) -> Bool {
  any tick in run.ticks { at < tick.statuses.size and tick.statuses[at].is_busy() }
}

pub spec fn are_lawful(tree: Tree, runs: [Run]) -> Bool {
  every played in runs {
    every tick in played.ticks { is_possible(tree, tick) }
  }
}

spec fn keeps_time(tree: Tree, ticks: [Tick], now: Size) -> Bool {
  require now < ticks.size

  tick = ticks[now]
  if tick.action is none { return true }
  ends_on_time(tree, tick)
    and tick.progress == if carries_on(ticks, now) { ticks[now - 1].progress + 1 } else { 1 }
}

spec fn repeats_no_step(tree: Tree, ticks: [Tick], now: Size) -> Bool {
  every at in 0..tree.count() {
    if tree.parent(at) is some(group) and status_on(ticks, now - 1, group) == :running {
      not (has_had_its_time(ticks, now - 1, at) and status_on(ticks, now, at).was_asked())
    }
  }
}

// Whether a node has succeeded by this tick, and didn't do so just by being asked on it.
spec fn has_had_its_time(ticks: [Tick], now: Int, at: Size) -> Bool {
  status = status_on(ticks, now, at)
  status.is_success()
    and (status.is_busy() or not status.was_asked() or status_on(ticks, now - 1, at) == :running)
}
