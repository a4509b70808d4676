// Why the turns that are read from a log are those of its ticks.
part of turns

// Whether the turn goes from the log's event `at` to the next one.
spec fn is_read_from(run: Run, at: Int, turn: Turn) -> Bool {
  if not 0 <= at < run.log.size or at % 2 != 0 { return false }
  if turn.action != run.log[at].action or turn.start != run.log[at].tick { return false }
  if at + 1 == run.log.size {
    return turn.end == run.ticks.size and turn.ending == :ongoing
  }

  next = run.log[at + 1]
  if next.change == :stopped {
    turn.end == next.tick and turn.ending == :interrupted
  } else {
    turn.end == next.tick + 1 and turn.ending == :finished
  }
}

proof fn the_log_gives_the_turns(run: Run, turns: [Turn]) {
  require has_a_true_log(run) and 2 * turns.size >= run.log.size
  require every place, turn in turns { is_read_from(run, 2 * place, turn) }
  claim are_the_turns(run.ticks, turns)

  prove every place, turn in turns { is_turn(run.ticks, turn) } by {
    two_events_make_a_turn(run, 2 * place, turn)
  }

  prove every now, tick in run.ticks {
    if tick.action is not none and not carries_on(run.ticks, now) { is_covered(turns, now) }
  }

  prove every now, tick in run.ticks { tick.action is none or is_covered(turns, now) }
}

proof fn two_events_make_a_turn(run: Run, at: Int, turn: Turn) {
  require has_a_true_log(run) and is_read_from(run, at, turn)
  claim is_turn(run.ticks, turn)

  an_action_goes_on_between_events(run, at, turn, turn.end)
}

proof fn an_action_goes_on_between_events(run: Run, at: Int, turn: Turn, end: Size) {
  require has_a_true_log(run) and is_read_from(run, at, turn) and turn.start < end <= turn.end
  claim runs_until(run.ticks, turn, end)
  decreases end

  if end == turn.start + 1 { return }
  an_action_goes_on_between_events(run, at, turn, end - 1)
}

spec fn is_quick_count(turns: [Turn], switches: [Size], count: Int) -> Bool {
  require every at in switches { 0 < at < turns.size }

  1 <= count <= switches.size
    and (every at in 1..count { goes_back_quickly(turns, switches[at - 1], switches[at]) })
    and (count == switches.size
      or not goes_back_quickly(turns, switches[count - 1], switches[count]))
}

spec fn goes_back_quickly(turns: [Turn], before: Size, next: Size) -> Bool {
  require 0 < before < turns.size and next < turns.size

  turns[next].start - turns[before].start <= 3 and turns[next].action == turns[before - 1].action
}

proof fn quick_switches_make_a_chain(turns: [Turn], switches: [Size], from: Int, count: Int) {
  require are_in_order(turns) and are_the_switches(turns, switches) and 0 <= from < switches.size
  require is_quick_count(turns, switches[from..], count)
  claim is_chain(turns, switches, from, from + count)
    and not swaps_back(turns, switches, from + count)

  // The code checks which action a switch goes to, and needn't check which one it comes from.
  prove every at in from + 1..from + count { swaps_back(turns, switches, at) } by {
    prove goes_back_quickly(turns, switches[from..][at - from - 1], switches[from..][at - from])
    no_action_slips_in(turns, switches, at)
  }
}

// Another action could only start without a switch after three idle ticks, and there's no room.
proof fn no_action_slips_in(turns: [Turn], switches: [Size], at: Int) {
  require are_in_order(turns) and are_the_switches(turns, switches) and 0 < at < switches.size

  spec before = switches[at - 1]

  require turns[switches[at]].start - turns[before].start <= 3

  claim every between in before..switches[at] { turns[between].action == turns[before].action }

  prove every between in before + 1..switches[at] { not is_switch(turns, between) }
  prove every between in before + 1..switches[at] {
    turns[between].action == turns[between - 1].action
  }
}

proof fn a_chain_has_two_actions(turns: [Turn], switches: [Size], from: Int, to: Int) {
  require are_in_order(turns)
    and are_the_switches(turns, switches)
    and is_chain(turns, switches, from, to)

  spec first = switches[from]
  claim every at in first - 1..=switches[to - 1] {
    turns[at].action == turns[first - 1].action or turns[at].action == turns[first].action
  }

  decreases to

  if to == from + 1 { return }
  a_chain_has_two_actions(turns, switches, from, to - 1)
}
