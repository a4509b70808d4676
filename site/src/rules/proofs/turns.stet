// Why the turns that are read from a log are those of its ticks.
part of turns

// Whether the turn goes from the log's event `at` to the next one.
spec fn is_read_from(run: Run, at: Int, turn: Turn) -> Bool {
  if not 0 <= at < run.log.size or at % 2 != 0 { return false }
  if turn.action != run.log[at].action or turn.start != run.log[at].tick { return false }
  if at + 1 == run.log.size {
    return turn.end == run.ticks.size and turn.ending == :ongoing
  }

  next = run.log[at + 1]
  if next.change == :stopped {
    turn.end == next.tick and turn.ending == :interrupted
  } else {
    turn.end == next.tick + 1 and turn.ending == :finished
  }
}

proof fn the_log_gives_the_turns(run: Run, turns: [Turn]) {
  require has_a_true_log(run) and 2 * turns.size >= run.log.size
  require every place, turn in turns { is_read_from(run, 2 * place, turn) }
  claim are_the_turns(run.ticks, turns)

  prove every place, turn in turns { is_turn(run.ticks, turn) } by {
    two_events_make_a_turn(run, 2 * place, turn)
  }

  prove every now, tick in run.ticks {
    if tick.action is not none and not carries_on(run.ticks, now) { is_in_a_turn(turns, now) }
  }
}

proof fn two_events_make_a_turn(run: Run, at: Int, turn: Turn) {
  require has_a_true_log(run) and is_read_from(run, at, turn)
  claim is_turn(run.ticks, turn)

  an_action_goes_on_between_events(run, at, turn, turn.end)
}

proof fn an_action_goes_on_between_events(run: Run, at: Int, turn: Turn, end: Size) {
  require has_a_true_log(run) and is_read_from(run, at, turn) and turn.start < end <= turn.end
  claim runs_until(run.ticks, turn, end)
  decreases end

  if end == turn.start + 1 { return }
  an_action_goes_on_between_events(run, at, turn, end - 1)
}
