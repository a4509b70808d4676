// Reads a run as the turns that its actions took, and finds where the creature dithers.
import ./run { Event, Run, Tick, carries_on, has_a_true_log }
import ./tree { Tree }

part proofs/turns

// Dithering is at least this many switches in a row between the same two actions, each within
// `quick_ticks` of the one before.
pub const least_switches = 3
pub const quick_ticks = 3

// A turn is `ongoing` if the timeline ended first.
pub type Ending = finished | interrupted | ongoing

// The action ran on the ticks from `start` up to, but not including, `end`.
pub data Turn { action: Size, start: Size, end: Size, ending: Ending }

// `start` and `last` are the ticks of the first switch and the last.
pub data Dither { first: Size, second: Size, start: Size, last: Size, switches: Int }

// The two actions, in the tree's order.
pub fn Dither.pair(self) -> (Size, Size) { (min(@first, @second), max(@first, @second)) }

pub fn of(run: Run) -> List<Turn> {
  proved require has_a_true_log(run)
  claim are_the_turns(run.ticks, result)

  var turns = List<Turn>()

  // Starts and ends are proved to alternate in the log.
  for at in 0..run.log.size by 2 {
    invariant at == 2 * turns.size
    invariant every place, turn in turns { is_read_from(run, 2 * place, turn) }

    start = run.log[at]
    (end, ending): (Size, Ending) = match run.log.get(at + 1) {
      none => (run.ticks.size, :ongoing)
      some(event) if event.change == :stopped => (event.tick, :interrupted)
      some(event) => (event.tick + 1, :finished)
    }

    turns.push(Turn { action: start.action, start: start.tick, end, ending })
  }

  proof the_log_gives_the_turns(run, turns)
  turns
}

pub fn dithers(tree: Tree, turns: [Turn]) -> List<Dither> {
  switches = switches_in(turns)
  var found = List<Dither>(), from = 0
  while from < switches.size {
    count = back_and_forth_count(turns, switches[from..])

    // From the turn that the first switch leaves, to the one that the last switch starts.
    spell = turns[switches[from] - 1..switches[from + count - 1] + 1]
    from += count
    if count < least_switches or is_routine(tree, spell) { continue }
    found.push(Dither {
      first: spell[0].action,
      second: spell[1].action,
      start: spell[1].start,
      last: spell[spell.size - 1].start,
      switches: count,
    })
  }

  found
}

// The positions of the turns that take over from another action. An action that starts again hasn't
// switched, and nor has one that follows a long idle stretch.
fn switches_in(turns: [Turn]) -> List<Size> {
  var switches = List<Size>()
  for at in 1..turns.size {
    idle_ticks = turns[at].start - turns[at - 1].end
    if turns[at].action != turns[at - 1].action and idle_ticks < quick_ticks { switches.push(at) }
  }

  switches
}

// How many switches at the front of the list go quickly back and forth between two actions.
fn back_and_forth_count(turns: [Turn], switches: [Size]) -> Size {
  for at in 1..switches.size {
    (before, next) = (switches[at - 1], switches[at])
    is_quick = turns[next].start - turns[before].start <= quick_ticks
    goes_back = turns[next].action == turns[before - 1].action
    if not is_quick or not goes_back { return at }
  }

  switches.size
}

// Two steps of a sequence are meant to alternate, so long as each gets to finish.
fn is_routine(tree: Tree, spell: [Turn]) -> Bool {
  tree.kind(tree.common_ancestor(spell[0].action, spell[1].action)) is :sequence(_)
    and spell.all(turn => turn.ending != :interrupted)
}

// Every tick that has an action is in just one turn, and the turns are in order.
pub spec fn are_the_turns(ticks: [Tick], turns: [Turn]) -> Bool {
  are_in_order(turns)
    and (every turn in turns { is_turn(ticks, turn) })
    and every now, tick in ticks { tick.action is none or is_covered(turns, now) }
}

spec fn are_in_order(turns: [Turn]) -> Bool {
  every later, turn in turns {
    turn.start < turn.end and every earlier in 0..later { turns[earlier].end <= turn.start }
  }
}

// A turn is one whole stretch of an action, and says truly how that ended.
spec fn is_turn(ticks: [Tick], turn: Turn) -> Bool {
  if not turn.start < turn.end <= ticks.size { return false }
  ending: Ending = if ticks[turn.end - 1].unfinished() is none {
    :finished
  } else if turn.end == ticks.size {
    :ongoing
  } else {
    :interrupted
  }

  turn.ending == ending and not carries_on(ticks, turn.end) and runs_until(ticks, turn, turn.end)
}

spec fn runs_until(ticks: [Tick], turn: Turn, end: Size) -> Bool {
  end <= ticks.size and every now in turn.start..end {
    ticks[now].action == turn.action and carries_on(ticks, now) == (now > turn.start)
  }
}

spec fn is_covered(turns: [Turn], now: Size) -> Bool {
  any turn in turns { turn.start <= now < turn.end }
}
