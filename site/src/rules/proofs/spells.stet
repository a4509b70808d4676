// Why one pass over the turns finds every spell, though a branch may have switches of its own.
part of turns

// No chain of switches goes on from an earlier turn to this one, or past it.
spec fn is_between_chains(tree: Tree, turns: [Turn], at: Int) -> Bool {
  every before: Switch, next: Switch {
    if swaps_back(tree, turns, before, next) and before.turn < at { next.turn < at }
  }
}

proof fn rivals_share_nothing(tree: Tree, one: Size, other: Size, at: Size) {
  require are_rivals(tree, one, other)
  claim not (tree.encloses(one, at) and tree.encloses(other, at))

  // An action holds only itself, which leaves the branches.
  if not are_steps(tree, one, other) {
    siblings_share_nothing(tree, min(one, other), max(one, other), at)
  }
}

// A node that holds an action of each rival holds the first rival, and more.
proof fn rivals_are_inside(tree: Tree, top: Size, one: Size, other: Size, own: Size, others: Size) {
  require are_rivals(tree, one, other) and tree.encloses(one, own) and tree.encloses(other, others)
  require tree.encloses(top, own) and tree.encloses(top, others)
  claim top != one and tree.encloses(top, one)

  rivals_share_nothing(tree, one, other, others)
  holders_nest(tree, min(top, one), max(top, one), own)
}

proof fn branches_meet_at_their_priority(
  tree: Tree,
  group: Size,
  one: Size,
  other: Size,
  own: Size,
  others: Size,
) {
  require (tree.is_above(one, other) or tree.is_above(other, one))
    and tree.encloses(one, own)
    and tree.encloses(other, others)
  require tree.is_innermost_around(group, own, others)
  claim tree.parent(one) == group

  if tree.parent(one) is some(parent) {
    nests(tree, parent, one, own)
    nests(tree, parent, other, others)
    rivals_are_inside(tree, group, one, other, own, others)
  }
}

proof fn a_turn_has_one_switch(tree: Tree, turns: [Turn], one: Switch, other: Switch) {
  require is_switch(tree, turns, one) and is_switch(tree, turns, other) and one.turn == other.turn
  claim one == other

  (from, to) = (turns[one.turn - 1].action, turns[one.turn].action)
  rivals_match(tree, one.from, one.to, other.from, other.to, from, to)
  rivals_match(tree, other.from, other.to, one.from, one.to, from, to)
  rivals_match(tree, one.to, one.from, other.to, other.from, to, from)
  rivals_match(tree, other.to, other.from, one.to, one.from, to, from)
}

// If two pairs of rivals are around the same two actions, neither is further out.
proof fn rivals_match(
  tree: Tree,
  outer: Size,
  outers: Size,
  inner: Size,
  inners: Size,
  own: Size,
  others: Size,
) {
  require are_rivals(tree, outer, outers)
    and tree.encloses(outer, own)
    and tree.encloses(outers, others)
  require are_rivals(tree, inner, inners)
    and tree.encloses(inner, own)
    and tree.encloses(inners, others)
  claim inner <= outer

  if inner <= outer { return }
  if are_steps(tree, inner, inners) {
    prove every group in 0..tree.count() {
      if tree.is_innermost_around(group, own, others) { tree.parent(outer) == group }
    } by {
      branches_meet_at_their_priority(tree, group, outer, outers, own, others)
    }
  } else if tree.parent(inner) is some(parent) {
    holders_nest(tree, outer, inner, own)
    nests(tree, parent, inners, others)
    rivals_share_nothing(tree, outer, outers, others)
  }
}

proof fn one_switch_swaps_back(
  tree: Tree,
  turns: [Turn],
  before: Switch,
  one: Switch,
  other: Switch,
) {
  require swaps_back(tree, turns, before, one) and swaps_back(tree, turns, before, other)
  claim one == other

  rivals_share_nothing(tree, before.from, before.to, turns[min(one.turn, other.turn)].action)
}

// A chain that starts inside a branch ends when the creature leaves that branch.
proof fn stays_inside(
  tree: Tree,
  turns: [Turn],
  before: Switch,
  next: Switch,
  inner: Switch,
  later: Switch,
) {
  require swaps_back(tree, turns, before, next) and swaps_back(tree, turns, inner, later)
  require before.turn < inner.turn < next.turn
  claim later.turn < next.turn

  if later.turn < next.turn { return }
  (from, to, leaving) =
    (turns[inner.turn - 1].action, turns[inner.turn].action, turns[next.turn].action)
  rivals_are_inside(tree, before.to, inner.from, inner.to, from, to)
  nests(tree, before.to, if later.turn == next.turn { inner.from } else { inner.to }, leaving)
  rivals_share_nothing(tree, before.from, before.to, leaving)
}

proof fn a_chain_keeps_its_pair(tree: Tree, turns: [Turn], chain: [Switch], end: Size) {
  require is_chain(tree, turns, chain) and end < chain.size
  claim (chain[end].from == chain[0].from and chain[end].to == chain[0].to)
    or (chain[end].from == chain[0].to and chain[end].to == chain[0].from)
  claim every at in 0..=end { chain[0].turn <= chain[at].turn <= chain[end].turn }
  claim every at in chain[0].turn..=chain[end].turn {
    tree.encloses(chain[0].from, turns[at].action) or tree.encloses(chain[0].to, turns[at].action)
  }

  decreases end

  if end > 0 { a_chain_keeps_its_pair(tree, turns, chain, end - 1) }
}

proof fn chains_agree(tree: Tree, turns: [Turn], one: [Switch], other: [Switch], at: Size) {
  require is_chain(tree, turns, one) and ends_a_chain(tree, turns, one[one.size - 1])
  require is_chain(tree, turns, other) and ends_a_chain(tree, turns, other[other.size - 1])
  require at < one.size and at < other.size and one[at] == other[at]
  claim one.size == other.size and one[one.size - 1] == other[other.size - 1]
  decreases one.size - at

  // If either chain goes on, the other can't have ended.
  if at + 1 < one.size { prove swaps_back(tree, turns, one[at], one[at + 1]) }
  if at + 1 < other.size { prove swaps_back(tree, turns, other[at], other[at + 1]) }
  if at + 1 < one.size and at + 1 < other.size {
    one_switch_swaps_back(tree, turns, one[at], one[at + 1], other[at + 1])
    chains_agree(tree, turns, one, other, at + 1)
  }
}

// Whatever undoes a switch during a chain does so before the chain ends.
proof fn nothing_outlasts_a_chain(
  tree: Tree,
  turns: [Turn],
  chain: [Switch],
  end: Size,
  inner: Switch,
  later: Switch,
) {
  require is_chain(tree, turns, chain) and end < chain.size
  require swaps_back(tree, turns, inner, later) and chain[0].turn <= inner.turn < chain[end].turn
  claim later.turn <= chain[end].turn
  decreases end

  (before, next) = (chain[end - 1], chain[end])
  if inner.turn < before.turn {
    nothing_outlasts_a_chain(tree, turns, chain, end - 1, inner, later)
  } else if inner.turn == before.turn {
    a_turn_has_one_switch(tree, turns, inner, before)
    one_switch_swaps_back(tree, turns, before, next, later)
  } else {
    stays_inside(tree, turns, before, next, inner, later)
  }
}

// Three more switches would put the two around them at least four ticks apart.
proof fn no_spell_starts_in_a_chain(
  tree: Tree,
  turns: [Turn],
  chain: [Switch],
  end: Size,
  inner: [Switch],
) {
  require are_in_order(turns) and is_chain(tree, turns, chain) and end < chain.size
  require is_chain(tree, turns, inner) and inner.size >= 3 and opens_a_chain(tree, turns, inner[0])
  claim not chain[0].turn < inner[0].turn <= chain[end].turn
  decreases end

  if end == 0 { return }
  no_spell_starts_in_a_chain(tree, turns, chain, end - 1, inner)
  (before, next) = (chain[end - 1], chain[end])
  if inner[0].turn == next.turn {
    a_turn_has_one_switch(tree, turns, inner[0], next)
  } else if before.turn < inner[0].turn < next.turn {
    stays_inside(tree, turns, before, next, inner[0], inner[1])
    stays_inside(tree, turns, before, next, inner[1], inner[2])
  }
}

// The only spell that can start during a whole chain is that chain.
proof fn a_chain_hides_no_spell(tree: Tree, turns: [Turn], chain: [Switch]) {
  require are_in_order(turns) and is_chain(tree, turns, chain)

  spec first = chain[0]
  spec last = chain[chain.size - 1]

  require is_between_chains(tree, turns, first.turn) and ends_a_chain(tree, turns, last)

  claim first.turn <= last.turn and opens_a_chain(tree, turns, first)
  claim is_between_chains(tree, turns, last.turn + 1)
  claim every other: List<Switch> {
    if is_spell(tree, turns, other) and first.turn <= other[0].turn <= last.turn {
      other.size == chain.size and other[0] == first and other[other.size - 1] == last
    }
  }

  prove every inner: Switch, later: Switch {
    if swaps_back(tree, turns, inner, later) and first.turn <= inner.turn <= last.turn {
      later.turn <= last.turn
    }
  } by {
    if inner.turn == last.turn {
      a_turn_has_one_switch(tree, turns, inner, last)
    } else {
      nothing_outlasts_a_chain(tree, turns, chain, chain.size - 1, inner, later)
    }
  }

  prove every other: List<Switch> {
    if is_spell(tree, turns, other) and first.turn <= other[0].turn <= last.turn {
      other.size == chain.size and other[0] == first and other[other.size - 1] == last
    }
  } by {
    no_spell_starts_in_a_chain(tree, turns, chain, chain.size - 1, other)
    a_turn_has_one_switch(tree, turns, other[0], first)
    chains_agree(tree, turns, other, chain, 0)
  }
}

proof fn a_spell_has_only_its_pair(tree: Tree, turns: [Turn], dither: Dither) {
  require are_in_order(turns) and is_true(tree, turns, dither)
  claim has_only_its_pair(tree, turns, dither)

  prove every chain: List<Switch> {
    if is_spell(tree, turns, chain) and describes(dither, turns, chain) {
      has_only_its_pair(tree, turns, dither)
    }
  } by {
    a_chain_keeps_its_pair(tree, turns, chain, chain.size - 1)
  }
}

spec fn is_reported(turns: [Turn], dithers: [Dither], first: Switch, last: Switch) -> Bool {
  require first.turn < turns.size and last.turn < turns.size

  any dither in dithers {
    dither.pair() == (min(first.from, first.to), max(first.from, first.to))
      and dither.start <= turns[first.turn].start
      and turns[last.turn].start <= dither.last
  }
}

proof fn chains_join(tree: Tree, turns: [Turn], front: [Switch], back: [Switch]) {
  require is_chain(tree, turns, front) and is_chain(tree, turns, back)
  require swaps_back(tree, turns, front[front.size - 1], back[0])
  claim is_chain(tree, turns, front + back)
}

// Branches meet at a priority, so their chain is never a sequence's rhythm.
proof fn branches_are_no_steps(tree: Tree, one: Size, other: Size) {
  require tree.is_above(one, other) or tree.is_above(other, one)
  claim not are_steps(tree, one, other)

  prove every group in 0..tree.count() {
    if tree.is_innermost_around(group, one, other) { tree.parent(one) == group }
  } by {
    branches_meet_at_their_priority(tree, group, one, other, one, other)
  }
}

spec fn is_in_a_spell(tree: Tree, turns: [Turn], first: Switch, last: Switch) -> Bool {
  any spell: List<Switch> {
    is_spell(tree, turns, spell)
      and min(spell[0].from, spell[0].to) == min(first.from, first.to)
      and max(spell[0].from, spell[0].to) == max(first.from, first.to)
      and spell[0].turn <= first.turn
      and last.turn <= spell[spell.size - 1].turn
  }
}

// A chain between two branches grows, at either end, into a spell.
proof fn a_chain_is_in_a_spell(tree: Tree, turns: [Turn], chain: List<Switch>) {
  require is_chain(tree, turns, chain) and chain.size >= 3

  spec first = chain[0]
  spec last = chain[chain.size - 1]

  require tree.is_above(first.from, first.to) or tree.is_above(first.to, first.from)

  claim is_in_a_spell(tree, turns, first, last)

  decreases first.turn + turns.size - last.turn

  prove every before: Switch {
    if swaps_back(tree, turns, before, first) { is_in_a_spell(tree, turns, first, last) }
  } by {
    chains_join(tree, turns, [before], chain)
    a_chain_is_in_a_spell(tree, turns, [before] + chain)
  }

  prove every next: Switch {
    if swaps_back(tree, turns, last, next) { is_in_a_spell(tree, turns, first, last) }
  } by {
    chains_join(tree, turns, chain, [next])
    a_chain_is_in_a_spell(tree, turns, chain + [next])
  }

  // A chain that can't grow is a spell itself.
  if opens_a_chain(tree, turns, first) and ends_a_chain(tree, turns, last) {
    branches_are_no_steps(tree, first.from, first.to)
    a_chain_keeps_its_pair(tree, turns, chain, chain.size - 1)
    prove is_spell(tree, turns, chain)
  }
}

proof fn a_spell_is_reported(
  tree: Tree,
  turns: [Turn],
  dithers: [Dither],
  first: Switch,
  last: Switch,
) {
  require are_in_order(turns) and has_the_spells_before(tree, turns, dithers, turns.size)
  require first.turn < turns.size
    and last.turn < turns.size
    and is_in_a_spell(tree, turns, first, last)
  claim is_reported(turns, dithers, first, last)
}

proof fn spells_cover_every_flip(tree: Tree, turns: [Turn], dithers: [Dither]) {
  require are_in_order(turns) and has_the_spells_before(tree, turns, dithers, turns.size)
  claim misses_no_flips(tree, turns, dithers)

  prove every one: Size, other: Size, there: Size, back: Size, again: Size {
    if flips(tree, turns, one, other, there, back, again) {
      is_reported(
        turns,
        dithers,
        Switch { turn: there, from: one, to: other },
        Switch { turn: again, from: one, to: other },
      )
    }
  } by {
    first = Switch { turn: there, from: one, to: other }
    second = Switch { turn: back, from: other, to: one }
    third = Switch { turn: again, from: one, to: other }

    // The three flips make a chain.
    prove swaps_back(tree, turns, first, second)
    prove swaps_back(tree, turns, second, third)
    a_chain_is_in_a_spell(tree, turns, [first, second, third])
    a_spell_is_reported(tree, turns, dithers, first, third)
  }
}
