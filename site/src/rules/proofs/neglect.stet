// What the helpers in neglect.stet promise each other, and why that makes a card true.
part of neglect

spec fn are_all_the_winners(tree: Tree, runs: [Run], winners: [List<List<Size?>>]) -> Bool {
  winners.size == runs.size and every situation, played in runs {
    winners[situation].size == played.ticks.size
      and every now, tick in played.ticks { are_the_winners(tree, tick, winners[situation][now]) }
  }
}

spec fn are_the_winners(tree: Tree, tick: Tick, winners: [Size?]) -> Bool {
  winners.size == tree.count()
    and tick.statuses.size == tree.count()
    and every at, winner in winners {
      (winner is not none) == (is_ready(tree, tick, at) and not tick.statuses[at].is_busy())
        and if winner is some(rival) { wins_over(tree, tick, rival, at) }
    }
}

spec fn is_kept_out_by(tree: Tree, tick: Tick, at: Size, winner: Size?) -> Bool {
  require at < tree.count() == tick.wishes.size and tick.statuses.size == tree.count()

  is_open = is_way_open(tree, tick, at)
  rival = winner else return tick.statuses[at].was_asked() == is_open
  is_open and tick.statuses[at] == :skipped and wins_over(tree, tick, rival, at)
}

spec fn losses_in(ticks: [List<Size?>], branch: Size) -> Int {
  ticks.count(winner_over => branch < winner_over.size and winner_over[branch] is not none)
}

spec fn winner_at(winners: [List<List<Size?>>], situation: Size, now: Size, branch: Size) -> Size? {
  if situation < winners.size
      and now < winners[situation].size
      and branch < winners[situation][now].size {
    winners[situation][now][branch]
  } else {
    none
  }
}

// What `crowding` knows when it has come to the tick `end_tick` of the situation `end`.
spec fn is_gathered(
  winners: [List<List<Size?>>],
  branch: Size,
  first: (Size, Size)?,
  rivals: [Size],
  end: Size,
  end_tick: Size,
) -> Bool {
  has_every_loss = every situation, ticks in winners {
    every now in 0..ticks.size {
      if is_earlier(situation, now, end, end_tick)
          and winner_at(winners, situation, now, branch) is some(rival) {
        rivals.has(rival) and first is some(loss) and not is_earlier(situation, now, loss.0, loss.1)
      }
    }
  }

  has_only_winners = every rival in rivals {
    any situation, ticks in winners {
      any now in 0..ticks.size { winner_at(winners, situation, now, branch) == rival }
    }
  }

  has_no_repeats = every later in 0..rivals.size {
    every earlier in 0..later { rivals[earlier] != rivals[later] }
  }

  has_every_loss
    and has_only_winners
    and has_no_repeats
    and if first is some(loss) {
      is_earlier(loss.0, loss.1, end, end_tick)
        and winner_at(winners, loss.0, loss.1, branch) is not none
    }
}

spec fn sums_up(winners: [List<List<Size?>>], found: Crowded) -> Bool {
  found.ticks_ready == winners.sum(it => losses_in(it, found.branch))
    and is_gathered(
      winners,
      found.branch,
      (found.situation, found.tick),
      found.rivals,
      winners.size,
      0,
    )
    and every place in 1..found.rivals.size { found.rivals[place - 1] <= found.rivals[place] }
}

proof fn a_summary_is_true(tree: Tree, runs: [Run], winners: [List<List<Size?>>], found: Crowded) {
  require are_all_the_winners(tree, runs, winners) and sums_up(winners, found)
  require found.branch < tree.count() and never_ran(runs, found.branch)
  claim tells_its_losses(tree, runs, found)

  prove every situation, played in runs {
    losses_in(winners[situation], found.branch) == ready_count(tree, played, found.branch)
  }
}
