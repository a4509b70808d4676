// Reads a run as the turns that its actions took, and finds where the creature dithers.
import ./run { Event, Run, Tick, carries_on, has_a_true_log }
import ./tree { Tree }

part proofs/turns

// Dithering is at least this many switches in a row between the same two actions, each within
// `quick_ticks` of the one before.
pub const least_switches = 3
pub const quick_ticks = 3

// A turn is `ongoing` if the timeline ended first.
pub type Ending = finished | interrupted | ongoing

// The action ran on the ticks from `start` up to, but not including, `end`.
pub data Turn { action: Size, start: Size, end: Size, ending: Ending }

// `start` and `last` are the ticks of the first switch and the last.
pub data Dither { first: Size, second: Size, start: Size, last: Size, switches: Int }

// The two actions, in the tree's order.
pub fn Dither.pair(self) -> (Size, Size) {
  claim result.0 <= result.1 and (result == (@first, @second) or result == (@second, @first))

  (min(@first, @second), max(@first, @second))
}

pub fn of(run: Run) -> List<Turn> {
  proved require has_a_true_log(run)
  claim are_the_turns(run.ticks, result)

  var turns = List<Turn>()

  // Starts and ends are proved to alternate in the log.
  for at in 0..run.log.size by 2 {
    // Each turn comes from one pair of events, which is all that the lemma below needs.
    invariant at == 2 * turns.size
    invariant every place, turn in turns { is_read_from(run, 2 * place, turn) }

    start = run.log[at]
    (end, ending): (Size, Ending) = match run.log.get(at + 1) {
      none => (run.ticks.size, :ongoing)
      some(event) if event.change == :stopped => (event.tick, :interrupted)
      some(event) => (event.tick + 1, :finished)
    }

    turns.push(Turn { action: start.action, start: start.tick, end, ending })
  }

  proof the_log_gives_the_turns(run, turns)
  turns
}

pub fn dithers(tree: Tree, turns: [Turn]) -> List<Dither> {
  proved require are_in_order(turns)
  claim are_the_spells(tree, turns, result)

  // A creature that flips quickly between two branches is reported, however many steps they have.
  claim misses_no_flips(tree, turns, result)

  // No third action takes a turn during a spell.
  claim every dither in result { has_only_its_pair(turns, dither) }

  switches = switches_in(turns)
  var found = List<Dither>(), from = 0
  while from < switches.size {
    invariant 0 <= from <= switches.size and not swaps_back(turns, switches, from)
    invariant are_the_spells_before(tree, turns, switches, found, from)

    count = back_and_forth_count(turns, switches[from..])
    proof quick_switches_make_a_chain(turns, switches, from, count)
    proof a_chain_has_two_actions(turns, switches, from, from + count)

    // From the turn that the first switch leaves, to the one that the last switch starts.
    spell = turns[switches[from] - 1..switches[from + count - 1] + 1]
    from += count
    if count < least_switches or is_routine(tree, spell) { continue }
    found.push(Dither {
      first: spell[0].action,
      second: spell[1].action,
      start: spell[1].start,
      last: spell[spell.size - 1].start,
      switches: count,
    })
  }

  found
}

// The positions of the turns that take over from another action. An action that starts again hasn't
// switched, and nor has one that follows a long idle stretch.
fn switches_in(turns: [Turn]) -> List<Size> {
  claim are_the_switches(turns, result)

  var switches = List<Size>()
  for at in 1..turns.size {
    idle_ticks = turns[at].start - turns[at - 1].end
    if turns[at].action != turns[at - 1].action and idle_ticks < quick_ticks { switches.push(at) }
  }

  switches
}

// How many switches at the front of the list go quickly back and forth between two actions.
fn back_and_forth_count(turns: [Turn], switches: [Size]) -> Size {
  proved require switches.size > 0 and every at in switches { 0 < at < turns.size }
  claim is_quick_count(turns, switches, result)

  for at in 1..switches.size {
    (before, next) = (switches[at - 1], switches[at])
    is_quick = turns[next].start - turns[before].start <= quick_ticks
    goes_back = turns[next].action == turns[before - 1].action
    if not is_quick or not goes_back { return at }
  }

  switches.size
}

// Two steps of a sequence are meant to alternate, so long as each gets to finish. The last turn
// ends after the spell does, so it may end in any way.
fn is_routine(tree: Tree, spell: [Turn]) -> Bool {
  tree.kind(tree.common_ancestor(spell[0].action, spell[1].action)) is :sequence(_)
    and spell[..spell.size - 1].all(turn => turn.ending != :interrupted)
}

// Every tick that has an action is in just one turn, and the turns are in order.
pub spec fn are_the_turns(ticks: [Tick], turns: [Turn]) -> Bool {
  are_in_order(turns)
    and (every turn in turns { is_turn(ticks, turn) })
    and every now, tick in ticks { tick.action is none or is_covered(turns, now) }
}

spec fn are_in_order(turns: [Turn]) -> Bool {
  every later, turn in turns {
    turn.start < turn.end and every earlier in 0..later { turns[earlier].end <= turn.start }
  }
}

// A turn is one whole stretch of an action, and says truly how that ended.
spec fn is_turn(ticks: [Tick], turn: Turn) -> Bool {
  if not turn.start < turn.end <= ticks.size { return false }
  ending: Ending = if ticks[turn.end - 1].unfinished() is none {
    :finished
  } else if turn.end == ticks.size {
    :ongoing
  } else {
    :interrupted
  }

  turn.ending == ending and not carries_on(ticks, turn.end) and runs_until(ticks, turn, turn.end)
}

spec fn runs_until(ticks: [Tick], turn: Turn, end: Size) -> Bool {
  end <= ticks.size and every now in turn.start..end {
    ticks[now].action == turn.action and carries_on(ticks, now) == (now > turn.start)
  }
}

spec fn is_covered(turns: [Turn], now: Size) -> Bool {
  any turn in turns { turn.start <= now < turn.end }
}

// There's one Dither, in order, for each chain of three or more quick switches that isn't a
// sequence's own rhythm. The threes here are README.md's, and not the constants that the code uses.
pub spec fn are_the_spells(tree: Tree, turns: [Turn], dithers: [Dither]) -> Bool {
  any switches: List<Size> {
    are_the_switches(turns, switches)
      and are_the_spells_before(tree, turns, switches, dithers, switches.size)
  }
}

spec fn are_the_spells_before(
  tree: Tree,
  turns: [Turn],
  switches: [Size],
  dithers: [Dither],
  end: Int,
) -> Bool {
  require are_the_switches(turns, switches) and end <= switches.size

  are_true = every dither in dithers {
    any from in 0..end {
      any to in from + 1..=end {
        is_spell(tree, turns, switches, from, to) and describes(dither, turns, switches, from, to)
      }
    }
  }

  none_is_missed = every from in 0..end {
    every to in from + 1..=switches.size {
      if is_spell(tree, turns, switches, from, to) {
        any dither in dithers { describes(dither, turns, switches, from, to) }
      }
    }
  }

  are_true
    and none_is_missed
    and every at in 1..dithers.size { dithers[at - 1].last < dithers[at].start }
}

spec fn are_the_switches(turns: [Turn], switches: [Size]) -> Bool {
  (every at in switches { is_switch(turns, at) })
    and (every at in 0..turns.size { not is_switch(turns, at) or switches.has(at) })
    and every later in 0..switches.size {
      every earlier in 0..later { switches[earlier] < switches[later] }
    }
}

spec fn is_switch(turns: [Turn], at: Size) -> Bool {
  0 < at < turns.size
    and turns[at].action != turns[at - 1].action
    and turns[at].start - turns[at - 1].end < 3
}

// `from` and `to` are positions among the switches, and `to` isn't included.
spec fn is_spell(tree: Tree, turns: [Turn], switches: [Size], from: Int, to: Int) -> Bool {
  require are_the_switches(turns, switches)

  to - from >= 3
    and is_chain(turns, switches, from, to)
    and not swaps_back(turns, switches, from)
    and not swaps_back(turns, switches, to)
    and not is_rhythm(tree, turns, switches[from], switches[to - 1])
}

spec fn is_chain(turns: [Turn], switches: [Size], from: Int, to: Int) -> Bool {
  require are_the_switches(turns, switches)

  0 <= from < to <= switches.size and every at in from + 1..to { swaps_back(turns, switches, at) }
}

// Whether a switch undoes the one before it, within three ticks.
spec fn swaps_back(turns: [Turn], switches: [Size], at: Int) -> Bool {
  require are_the_switches(turns, switches)

  if not 0 < at < switches.size { return false }
  (before, next) = (switches[at - 1], switches[at])
  turns[next].start - turns[before].start <= 3
    and turns[next].action == turns[before - 1].action
    and turns[next - 1].action == turns[before].action
}

// `first` and `last` are the turns that a chain's first and last switches start.
spec fn is_rhythm(tree: Tree, turns: [Turn], first: Size, last: Size) -> Bool {
  require 0 < first < turns.size and last < turns.size

  are_steps = any group in 0..tree.count() {
    tree.is_innermost_around(group, turns[first - 1].action, turns[first].action)
      and tree.kind(group) is :sequence(_)
  }

  are_steps and every at in first - 1..last { turns[at].ending != :interrupted }
}

spec fn describes(dither: Dither, turns: [Turn], switches: [Size], from: Int, to: Int) -> Bool {
  require are_the_switches(turns, switches) and 0 <= from < to <= switches.size

  dither.first == turns[switches[from] - 1].action
    and dither.second == turns[switches[from]].action
    and dither.start == turns[switches[from]].start
    and dither.last == turns[switches[to - 1]].start
    and dither.switches == to - from
}

spec fn has_only_its_pair(turns: [Turn], dither: Dither) -> Bool {
  dither.first != dither.second and every turn in turns {
    if dither.start <= turn.start <= dither.last {
      turn.action == dither.first or turn.action == dither.second
    }
  }
}

// Whenever a creature goes from one branch to another, back, and there again, a spell covers that.
spec fn misses_no_flips(tree: Tree, turns: [Turn], dithers: [Dither]) -> Bool {
  every one: Size, other: Size, there: Size, back: Size, again: Size {
    if flips(tree, turns, one, other, there, back, again) {
      any dither in dithers {
        dither.pair() == (min(one, other), max(one, other))
          and dither.start <= turns[there].start
          and turns[again].start <= dither.last
      }
    }
  }
}

// `there`, `back` and `again` are the turns with which the creature changes branch.
spec fn flips(
  tree: Tree,
  turns: [Turn],
  one: Size,
  other: Size,
  there: Size,
  back: Size,
  again: Size,
) -> Bool {
  (tree.is_above(one, other) or tree.is_above(other, one))
    and 0 < there < back < again < turns.size
    and turns[there].start - turns[there - 1].end < 3
    and turns[back].start - turns[there].start <= 3
    and turns[again].start - turns[back].start <= 3
    and every at in there - 1..=again {
      tree.encloses(if at < there or back <= at < again { one } else { other }, turns[at].action)
    }
}
