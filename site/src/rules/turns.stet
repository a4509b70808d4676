// Reads a run as the turns that its actions took, and finds where the creature dithers.
import ./run { Run }
import ./tree { Tree }

// Dithering is at least this many switches in a row between the same two actions, each within
// `quick_ticks` of the one before.
pub const least_switches = 3
pub const quick_ticks = 3

// A turn is `ongoing` if the timeline ended first.
pub type Ending = finished | interrupted | ongoing

// The action ran on the ticks from `start` up to, but not including, `end`.
pub data Turn { action: Size, start: Size, end: Size, ending: Ending }

// `start` and `last` are the ticks of the first switch and the last.
pub data Dither { first: Size, second: Size, start: Size, last: Size, switches: Int }

// The two actions, in the tree's order.
pub fn Dither.pair(self) -> (Size, Size) { (min(@first, @second), max(@first, @second)) }

pub fn of(run: Run) -> List<Turn> {
  var turns = List<Turn>()

  // Starts and ends are proved to alternate in the log.
  for at in 0..run.log.size by 2 {
    start = run.log[at]
    (end, ending): (Size, Ending) = match run.log.get(at + 1) {
      none => (run.ticks.size, :ongoing)
      some(event) if event.change == :stopped => (event.tick, :interrupted)
      some(event) => (event.tick + 1, :finished)
    }

    turns.push(Turn { action: start.action, start: start.tick, end, ending })
  }

  turns
}

pub fn dithers(tree: Tree, turns: [Turn]) -> List<Dither> {
  switches = switches_in(turns)
  var found = List<Dither>(), from = 0
  while from < switches.size {
    count = back_and_forth_count(turns, switches[from..])

    // From the turn that the first switch leaves, to the one that the last switch starts.
    spell = turns[switches[from] - 1..switches[from + count - 1] + 1]
    from += count
    if count < least_switches or is_routine(tree, spell) { continue }
    found.push(Dither {
      first: spell[0].action,
      second: spell[1].action,
      start: spell[1].start,
      last: spell[spell.size - 1].start,
      switches: count,
    })
  }

  found
}

// The positions of the turns that take over from another action. An action that starts again hasn't
// switched, and nor has one that follows a long idle stretch.
fn switches_in(turns: [Turn]) -> List<Size> {
  var switches = List<Size>()
  for at in 1..turns.size {
    idle_ticks = turns[at].start - turns[at - 1].end
    if turns[at].action != turns[at - 1].action and idle_ticks < quick_ticks { switches.push(at) }
  }

  switches
}

// How many switches at the front of the list go quickly back and forth between two actions.
fn back_and_forth_count(turns: [Turn], switches: [Size]) -> Size {
  for at in 1..switches.size {
    (before, next) = (switches[at - 1], switches[at])
    is_quick = turns[next].start - turns[before].start <= quick_ticks
    goes_back = turns[next].action == turns[before - 1].action
    if not is_quick or not goes_back { return at }
  }

  switches.size
}

// Two steps of a sequence are meant to alternate, so long as each gets to finish.
fn is_routine(tree: Tree, spell: [Turn]) -> Bool {
  tree.kind(tree.common_ancestor(spell[0].action, spell[1].action)) is :sequence(_)
    and spell.all(turn => turn.ending != :interrupted)
}
