// What the helpers in neglect.stet promise each other, and why that makes a card true.
part of neglect

spec fn are_all_the_winners(tree: Tree, runs: [Run], winners: [List<List<Size?>>]) -> Bool {
  winners.size == runs.size and every situation, played in runs {
    winners[situation].size == played.ticks.size
      and every now, tick in played.ticks { are_the_winners(tree, tick, winners[situation][now]) }
  }
}

spec fn are_the_winners(tree: Tree, tick: Tick, winners: [Size?]) -> Bool {
  winners.size == tree.count()
    and tick.statuses.size == tree.count()
    and every at, winner in winners {
      (winner is not none) == (is_ready(tree, tick, at) and not tick.statuses[at].is_busy())
        and if winner is some(rival) { wins_over(tree, tick, rival, at) }
    }
}

spec fn is_kept_out_by(tree: Tree, tick: Tick, at: Size, winner: Size?) -> Bool {
  require at < tree.count() == tick.wishes.size and tick.statuses.size == tree.count()

  is_open = is_way_open(tree, tick, at)
  rival = winner else return tick.statuses[at].was_asked() == is_open
  is_open and tick.statuses[at] == :skipped and wins_over(tree, tick, rival, at)
}

spec fn losses_in(ticks: [List<Size?>], branch: Size) -> Int {
  ticks.count(winner_over => branch < winner_over.size and winner_over[branch] is not none)
}

spec fn winner_at(winners: [List<List<Size?>>], when: Sighting, branch: Size) -> Size? {
  if when.situation < winners.size
      and when.tick < winners[when.situation].size
      and branch < winners[when.situation][when.tick].size {
    winners[when.situation][when.tick][branch]
  } else {
    none
  }
}

// What `crowding` knows when it has come to `end`.
spec fn is_gathered(
  winners: [List<List<Size?>>],
  branch: Size,
  first: Sighting?,
  rivals: [Size],
  end: Sighting,
) -> Bool {
  has_every_loss = every situation, ticks in winners {
    every tick in 0..ticks.size {
      when = Sighting { situation, tick }
      if when.is_before(end) and winner_at(winners, when, branch) is some(rival) {
        rivals.has(rival) and first is some(loss) and not when.is_before(loss)
      }
    }
  }

  has_only_winners = every rival in rivals {
    any situation, ticks in winners {
      any tick in 0..ticks.size {
        winner_at(winners, Sighting { situation, tick }, branch) == rival
      }
    }
  }

  has_no_repeats = every later in 0..rivals.size {
    every earlier in 0..later { rivals[earlier] != rivals[later] }
  }

  has_every_loss
    and has_only_winners
    and has_no_repeats
    and if first is some(loss) {
      loss.is_before(end) and winner_at(winners, loss, branch) is not none
    }
}

spec fn tallies_the_winners(winners: [List<List<Size?>>], found: Crowded) -> Bool {
  end = Sighting { situation: winners.size, tick: 0 }
  found.ticks_ready == winners.sum(it => losses_in(it, found.branch))
    and is_gathered(winners, found.branch, found.sighting, found.rivals, end)
    and every place in 1..found.rivals.size { found.rivals[place - 1] <= found.rivals[place] }
}

proof fn a_summary_is_true(tree: Tree, runs: [Run], winners: [List<List<Size?>>], found: Crowded) {
  require are_all_the_winners(tree, runs, winners) and tallies_the_winners(winners, found)
  require found.branch < tree.count() and never_ran(runs, found.branch)
  claim tells_its_losses(tree, runs, found)

  prove every situation, played in runs {
    losses_in(winners[situation], found.branch) == ready_count(tree, played, found.branch)
  }
}
