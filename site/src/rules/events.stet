// A run's log, which says when each action starts, finishes or is stopped.
import ./run { Run }
import ./tick { Tick, carries_on }

pub type Change = started | finished | stopped
pub data Event { tick: Size, action: Size, change: Change }

// Logs what happens on the tick `now`. `open` is the action that the tick before left unfinished.
pub fn record(edit log: List<Event>, now: Size, open: Size?, tick: Tick) {
  if open is some(action) and tick.action != open {
    log.push(Event { tick: now, action, change: :stopped })
  }

  action = tick.action else return
  if tick.action != open { log.push(Event { tick: now, action, change: :started }) }
  if tick.unfinished() is none { log.push(Event { tick: now, action, change: :finished }) }
}

// The log has every start, finish and stop once, in order, and has nothing else. So an action is
// logged as stopped just if it's interrupted, and nothing starts until the last action has ended.
pub spec fn has_a_true_log(run: Run) -> Bool {
  takes_turns(run.log)
    and is_in_order(run.log)
    and (every event in run.log { is_true_event(run.ticks, event) })
    and every now in 0..run.ticks.size { is_logged(run.ticks, run.log, now) }
}

// Starts and ends alternate, and each end is of the action that has just started.
pub spec fn takes_turns(log: [Event]) -> Bool {
  every at, event in log {
    if at % 2 == 0 {
      event.change == :started
    } else {
      event.change != :started and event.action == log[at - 1].action
    }
  }
}

pub spec fn is_in_order(log: [Event]) -> Bool {
  every later in 0..log.size {
    every earlier in 0..later { moment(log[earlier]) < moment(log[later]) }
  }
}

pub spec fn is_true_event(ticks: [Tick], event: Event) -> Bool {
  event.tick < ticks.size and match event.change {
    :stopped => is_interruption(ticks, event)
    :started => ticks[event.tick].action == event.action and not carries_on(ticks, event.tick)
    :finished => ticks[event.tick].action == event.action and ticks[event.tick].unfinished() is none
  }
}

// Whether the log has the stop, the start and the finish that the tick `now` calls for.
pub spec fn is_logged(ticks: [Tick], log: [Event], now: Size) -> Bool {
  require now < ticks.size

  open = if now == 0 { none } else { ticks[now - 1].unfinished() }
  has_stop = if open is some(action) { log.has(Event { tick: now, action, change: :stopped }) }
  has_start = if ticks[now].action is some(action) {
    log.has(Event { tick: now, action, change: :started })
  }

  has_finish = if ticks[now].action is some(action) and ticks[now].unfinished() is none {
    log.has(Event { tick: now, action, change: :finished })
  }

  has_finish and (open == ticks[now].action or (has_stop and has_start))
}

// The action that the log has started and not yet ended.
pub spec fn open_action(log: [Event]) -> Size? {
  if log.size % 2 == 1 { log[log.size - 1].action } else { none }
}

// Within a tick, a stop comes before a start, and a start before a finish.
spec fn moment(event: Event) -> Int {
  3 * event.tick + match event.change {
    :stopped => 0
    :started => 1
    :finished => 2
  }
}

spec fn is_interruption(ticks: [Tick], event: Event) -> Bool {
  0 < event.tick < ticks.size
    and ticks[event.tick - 1].unfinished() == event.action
    and ticks[event.tick].action != event.action
}
