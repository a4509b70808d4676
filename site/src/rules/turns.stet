// Reads a run as the turns that its actions took, and finds where the creature dithers.
import ./events { Event, has_a_true_log }
import ./run { Run }
import ./tick { Tick, carries_on }
import ./tree { Tree, holders_nest, nests, siblings_share_nothing }

part proofs/turns
part proofs/spells

// Dithering is at least this many switches in a row between the same two rivals, each within
// `quick_ticks` of the one before.
pub const least_switches = 3
pub const quick_ticks = 3

// A turn is `ongoing` if the timeline ended first.
pub type Ending = finished | interrupted | ongoing

// The action ran on the ticks from `start` up to, but not including, `end`.
pub data Turn { action: Size, start: Size, end: Size, ending: Ending }

// The turn at this position takes over from one rival, for another. Rivals are two branches of a
// priority, or else two actions that are steps of a sequence.
data Switch { turn: Size, from: Size, to: Size }

// A spell between two rivals. `start` and `last` are the ticks of the first switch and the last,
// and `actions` are those that start on them or in between, in the tree's order.
pub data Dither {
  first: Size,
  second: Size,
  start: Size,
  last: Size,
  switches: Int,
  actions: List<Size>,
}

// The two rivals, in the tree's order.
pub fn Dither.pair(self) -> (Size, Size) {
  claim result.0 <= result.1 and (result == (@first, @second) or result == (@second, @first))

  (min(@first, @second), max(@first, @second))
}

pub fn of(run: Run) -> List<Turn> {
  proved require has_a_true_log(run)
  claim are_the_turns(run.ticks, result)

  var turns = List<Turn>()

  // Starts and ends are proved to alternate in the log.
  for at in 0..run.log.size by 2 {
    // Each turn comes from one pair of events, which is all that the lemma below needs.
    invariant at == 2 * turns.size
    invariant every place, turn in turns { is_read_from(run, 2 * place, turn) }

    start = run.log[at]
    (end, ending): (Size, Ending) = match run.log.get(at + 1) {
      none => (run.ticks.size, :ongoing)
      some(event) if event.change == :stopped => (event.tick, :interrupted)
      some(event) => (event.tick + 1, :finished)
    }

    turns.push(Turn { action: start.action, start: start.tick, end, ending })
  }

  proof the_log_gives_the_turns(run, turns)
  turns
}

pub fn dithers(tree: Tree, turns: [Turn]) -> List<Dither> {
  proved require are_in_order(turns)
  claim are_the_spells(tree, turns, result)

  // A creature that flips quickly between two branches is reported, however many steps they have.
  claim misses_no_flips(tree, turns, result)

  // No action outside both rivals takes a turn during a spell.
  claim every dither in result { has_only_its_pair(tree, turns, dither) }

  var found = List<Dither>(), at = 1
  while at < turns.size {
    // The next switch undoes no earlier one, so the chain that it opens is a whole one.
    invariant at > 0 and is_between_chains(tree, turns, at)
    invariant every dither in found { is_true(tree, turns, dither) }
    invariant has_the_spells_before(tree, turns, found, at)
    invariant every dither in found {
      every later in at..turns.size { dither.last < turns[later].start }
    }

    invariant every place in 1..found.size { found[place - 1].last < found[place].start }

    first = switch_at(tree, turns, at) else {
      at += 1
      continue
    }

    chain = back_and_forth(tree, turns, first)
    last = chain[chain.size - 1]

    // Quick switches are too close together for another spell to fit between them.
    proof a_chain_hides_no_spell(tree, turns, chain)
    at = last.turn + 1
    if chain.size < least_switches or is_routine(tree, turns, first, last) { continue }
    found.push(spell_of(tree, turns, chain))
  }

  proof spells_cover_every_flip(tree, turns, found)
  prove every dither in found { has_only_its_pair(tree, turns, dither) } by {
    a_spell_has_only_its_pair(tree, turns, dither)
  }

  found
}

// An action that starts again hasn't switched, and nor has one that follows a long idle stretch.
fn switch_at(tree: Tree, turns: [Turn], at: Size) -> Switch? {
  require tree.kind(turns[at - 1].action).takes_time() and tree.kind(turns[at].action).takes_time()
  claim if result is some(switch) { switch.turn == at and is_switch(tree, turns, switch) }
  claim every switch: Switch {
    result is not none or switch.turn != at or not is_switch(tree, turns, switch)
  }

  (from, to) = (turns[at - 1].action, turns[at].action)
  prove every switch: Switch {
    from != to or switch.turn != at or not is_switch(tree, turns, switch)
  } by {
    rivals_share_nothing(tree, switch.from, switch.to, from)
  }

  if from == to or turns[at].start - turns[at - 1].end >= quick_ticks { return none }
  group = tree.common_ancestor(from, to)
  if tree.kind(group) is :sequence(_) { return Switch { turn: at, from, to } }
  Switch { turn: at, from: tree.child_around(group, from), to: tree.child_around(group, to) }
}

// This switch, and those that go quickly back and forth after it.
fn back_and_forth(tree: Tree, turns: [Turn], first: Switch) -> List<Switch> {
  proved require are_in_order(turns) and is_switch(tree, turns, first)
  claim is_chain(tree, turns, result) and result[0] == first
  claim ends_a_chain(tree, turns, result[result.size - 1])

  var chain: List<Switch> = [first]
  while switch_back(tree, turns, chain[chain.size - 1]) is some(next) { chain.push(next) }

  chain
}

// The switch that quickly undoes this one. A turn that stays inside the rival is passed over.
fn switch_back(tree: Tree, turns: [Turn], before: Switch) -> Switch? {
  proved require are_in_order(turns) and is_switch(tree, turns, before)
  claim if result is some(next) {
    swaps_back(tree, turns, before, next)
  } else {
    ends_a_chain(tree, turns, before)
  }

  for at in before.turn + 1..turns.size {
    proof rivals_share_nothing(tree, before.from, before.to, turns[at].action)
    if turns[at].start - turns[before.turn].start > quick_ticks { return none }
    if tree.is_within(turns[at].action, before.to) { continue }
    if not tree.is_within(turns[at].action, before.from) { return none }
    return Switch { turn: at, from: before.to, to: before.from }
  }

  none
}

// Two steps of a sequence are meant to alternate, and one of them may stumble now and then. The
// last turn ends after the spell does, so it may end in any way.
fn is_routine(tree: Tree, turns: [Turn], first: Switch, last: Switch) -> Bool {
  proved require is_switch(tree, turns, first) and first.turn <= last.turn < turns.size
  claim result == is_rhythm(tree, turns, first, last)

  tree.kind(tree.common_ancestor(first.from, first.to)) is :sequence(_)
    and not is_cut_short_twice(turns[first.turn - 1..last.turn])
}

fn is_cut_short_twice(turns: [Turn]) -> Bool {
  claim result == stumbles_twice(turns)

  for at, turn in turns {
    previous = turns[..at].find_last_where(earlier => earlier.action == turn.action) else continue
    if turns[previous].ending == :interrupted and turn.ending == :interrupted { return true }
  }

  false
}

fn spell_of(tree: Tree, turns: [Turn], chain: [Switch]) -> Dither {
  proved require is_chain(tree, turns, chain)
  claim describes(result, turns, chain)

  (first, last) = (chain[0], chain[chain.size - 1])
  proof a_chain_keeps_its_pair(tree, turns, chain, chain.size - 1)
  Dither {
    first: first.from,
    second: first.to,
    start: turns[first.turn].start,
    last: turns[last.turn].start,
    switches: chain.size,
    actions: actions_in(tree, turns[first.turn..last.turn + 1]),
  }
}

fn actions_in(tree: Tree, turns: [Turn]) -> List<Size> {
  claim every turn in turns { turn.action >= tree.count() or result.has(turn.action) }
  claim every action in result {
    any turn in turns { turn.action == action }
  }

  claim every at in 1..result.size { result[at - 1] < result[at] }

  var actions = List<Size>()
  for at in 0..tree.count() {
    if turns.any(turn => turn.action == at) { actions.push(at) }
  }

  actions
}

// Every tick that has an action is in just one turn, and the turns are in order.
pub spec fn are_the_turns(ticks: [Tick], turns: [Turn]) -> Bool {
  are_in_order(turns)
    and (every turn in turns { is_turn(ticks, turn) })
    and every now, tick in ticks { tick.action is none or is_in_a_turn(turns, now) }
}

spec fn are_in_order(turns: [Turn]) -> Bool {
  every later, turn in turns {
    turn.start < turn.end and every earlier in 0..later { turns[earlier].end <= turn.start }
  }
}

// A turn is one whole stretch of an action, and says truly how that ended.
spec fn is_turn(ticks: [Tick], turn: Turn) -> Bool {
  if not turn.start < turn.end <= ticks.size { return false }
  ending: Ending = if ticks[turn.end - 1].unfinished() is none {
    :finished
  } else if turn.end == ticks.size {
    :ongoing
  } else {
    :interrupted
  }

  turn.ending == ending and not carries_on(ticks, turn.end) and runs_until(ticks, turn, turn.end)
}

spec fn runs_until(ticks: [Tick], turn: Turn, end: Size) -> Bool {
  end <= ticks.size and every now in turn.start..end {
    ticks[now].action == turn.action and carries_on(ticks, now) == (now > turn.start)
  }
}

spec fn is_in_a_turn(turns: [Turn], now: Size) -> Bool {
  any turn in turns { turn.start <= now < turn.end }
}

// There's one Dither, in order, for each chain of three or more quick switches that isn't a
// sequence's own rhythm. The threes here are README.md's, and not the constants that the code uses.
pub spec fn are_the_spells(tree: Tree, turns: [Turn], dithers: [Dither]) -> Bool {
  (every dither in dithers { is_true(tree, turns, dither) })
    and has_the_spells_before(tree, turns, dithers, turns.size)
    and every at in 1..dithers.size { dithers[at - 1].last < dithers[at].start }
}

spec fn is_true(tree: Tree, turns: [Turn], dither: Dither) -> Bool {
  any chain: List<Switch> {
    is_spell(tree, turns, chain) and describes(dither, turns, chain)
  }
}

spec fn has_the_spells_before(tree: Tree, turns: [Turn], dithers: [Dither], end: Int) -> Bool {
  every chain: List<Switch> {
    if is_spell(tree, turns, chain) and chain[0].turn < end {
      any dither in dithers { describes(dither, turns, chain) }
    }
  }
}

spec fn is_spell(tree: Tree, turns: [Turn], chain: [Switch]) -> Bool {
  chain.size >= 3
    and is_chain(tree, turns, chain)
    and opens_a_chain(tree, turns, chain[0])
    and ends_a_chain(tree, turns, chain[chain.size - 1])
    and not is_rhythm(tree, turns, chain[0], chain[chain.size - 1])
}

spec fn is_chain(tree: Tree, turns: [Turn], chain: [Switch]) -> Bool {
  chain.size > 0
    and (every switch in chain { is_switch(tree, turns, switch) })
    and every at in 1..chain.size { swaps_back(tree, turns, chain[at - 1], chain[at]) }
}

spec fn opens_a_chain(tree: Tree, turns: [Turn], first: Switch) -> Bool {
  every before: Switch { not swaps_back(tree, turns, before, first) }
}

spec fn ends_a_chain(tree: Tree, turns: [Turn], last: Switch) -> Bool {
  every next: Switch { not swaps_back(tree, turns, last, next) }
}

// Whether a switch undoes an earlier one within three ticks, with no action from elsewhere between.
spec fn swaps_back(tree: Tree, turns: [Turn], before: Switch, next: Switch) -> Bool {
  is_switch(tree, turns, before)
    and is_switch(tree, turns, next)
    and next.from == before.to
    and next.to == before.from
    and before.turn < next.turn
    and turns[next.turn].start - turns[before.turn].start <= 3
    and every at in before.turn..next.turn { tree.encloses(before.to, turns[at].action) }
}

spec fn is_switch(tree: Tree, turns: [Turn], switch: Switch) -> Bool {
  0 < switch.turn < turns.size
    and are_rivals(tree, switch.from, switch.to)
    and tree.encloses(switch.from, turns[switch.turn - 1].action)
    and tree.encloses(switch.to, turns[switch.turn].action)
    and turns[switch.turn].start - turns[switch.turn - 1].end < 3
}

spec fn are_rivals(tree: Tree, one: Size, other: Size) -> Bool {
  tree.is_above(one, other) or tree.is_above(other, one) or are_steps(tree, one, other)
}

spec fn are_steps(tree: Tree, one: Size, other: Size) -> Bool {
  one != other
    and is_action(tree, one)
    and is_action(tree, other)
    and any group in 0..tree.count() {
      tree.is_innermost_around(group, one, other) and tree.kind(group) is :sequence(_)
    }
}

spec fn is_action(tree: Tree, at: Size) -> Bool { at < tree.count() and tree.kind(at).takes_time() }

// The turns that count go from the one that the first switch leaves to the one that the last
// leaves.
spec fn is_rhythm(tree: Tree, turns: [Turn], first: Switch, last: Switch) -> Bool {
  require 0 < first.turn <= last.turn < turns.size

  are_steps(tree, first.from, first.to) and not stumbles_twice(turns[first.turn - 1..last.turn])
}

// Whether an action is cut short on two of its own turns running.
spec fn stumbles_twice(turns: [Turn]) -> Bool {
  any later in 0..turns.size {
    any earlier in 0..later {
      turns[earlier].action == turns[later].action
        and turns[earlier].ending == :interrupted
        and turns[later].ending == :interrupted
        and every at in earlier + 1..later { turns[at].action != turns[later].action }
    }
  }
}

spec fn describes(dither: Dither, turns: [Turn], chain: [Switch]) -> Bool {
  require chain.size > 0 and every switch in chain { switch.turn < turns.size }

  (first, last) = (chain[0], chain[chain.size - 1])
  dither.first == first.from
    and dither.second == first.to
    and dither.start == turns[first.turn].start
    and dither.last == turns[last.turn].start
    and dither.switches == chain.size
    and are_the_actions(turns, first.turn, last.turn, dither.actions)
}

// Just the actions that take the turns from `first` to `last`, once each and in the tree's order.
spec fn are_the_actions(turns: [Turn], first: Size, last: Size, actions: [Size]) -> Bool {
  require last < turns.size

  (every at in first..=last { actions.has(turns[at].action) })
    and (every action in actions {
      any at in first..=last { turns[at].action == action }
    })
    and every at in 1..actions.size { actions[at - 1] < actions[at] }
}

spec fn has_only_its_pair(tree: Tree, turns: [Turn], dither: Dither) -> Bool {
  dither.first != dither.second and every turn in turns {
    if dither.start <= turn.start <= dither.last {
      tree.encloses(dither.first, turn.action) or tree.encloses(dither.second, turn.action)
    }
  }
}

// Whenever a creature goes from one branch to another, back, and there again, a spell covers that.
spec fn misses_no_flips(tree: Tree, turns: [Turn], dithers: [Dither]) -> Bool {
  every one: Size, other: Size, there: Size, back: Size, again: Size {
    if flips(tree, turns, one, other, there, back, again) {
      any dither in dithers {
        dither.pair() == (min(one, other), max(one, other))
          and dither.start <= turns[there].start
          and turns[again].start <= dither.last
      }
    }
  }
}

// `there`, `back` and `again` are the turns with which the creature changes branch.
spec fn flips(
  tree: Tree,
  turns: [Turn],
  one: Size,
  other: Size,
  there: Size,
  back: Size,
  again: Size,
) -> Bool {
  (tree.is_above(one, other) or tree.is_above(other, one))
    and 0 < there < back < again < turns.size
    and turns[there].start - turns[there - 1].end < 3
    and turns[back].start - turns[there].start <= 3
    and turns[again].start - turns[back].start <= 3
    and every at in there - 1..=again {
      tree.encloses(if at < there or back <= at < again { one } else { other }, turns[at].action)
    }
}
