// Reads a run as the turns that its actions took, and finds where the creature dithers.
import ./run { Run }
import ./tree { Tree }

// Dithering is at least this many switches in a row between the same two actions, each within
// `quick_ticks` of the one before.
pub const least_switches = 3
pub const quick_ticks = 3

// A turn is `ongoing` if the timeline ended first.
pub type Ending = finished | interrupted | ongoing

// The action ran on the ticks from `start` up to, but not including, `end`.
pub data Turn { action: Size, start: Size, end: Size, ending: Ending }

// `start` and `last` are the ticks of the first switch and the last.
pub data Dither { first: Size, second: Size, start: Size, last: Size, switches: Int }

// The two actions, in the tree's order.
pub fn Dither.pair(self) -> (Size, Size) { (min(@first, @second), max(@first, @second)) }

pub fn of(run: Run) -> List<Turn> {
  var turns = List<Turn>()

  // Starts and ends are proved to alternate in the log.
  for at in 0..run.log.size by 2 {
    start = run.log[at]
    (end, ending): (Size, Ending) = match run.log.get(at + 1) {
      none => (run.ticks.size, :ongoing)
      some(event) if event.change == :stopped => (event.tick, :interrupted)
      some(event) => (event.tick + 1, :finished)
    }

    turns.push(Turn { action: start.action, start: start.tick, end, ending })
  }

  turns
}

pub fn dithers(tree: Tree, turns: [Turn]) -> List<Dither> {
  var found = List<Dither>(), from = 0
  while from + least_switches < turns.size {
    spell = turns[from..from + back_and_forth_size(turns[from..])]
    switches = spell.size - 1
    if switches < least_switches or is_routine(tree, spell) {
      from += 1
      continue
    }

    found.push(Dither {
      first: spell[0].action,
      second: spell[1].action,
      start: spell[1].start,
      last: spell[switches].start,
      switches,
    })

    from += switches
  }

  found
}

// How many turns at the front of the list go quickly back and forth between two actions. The first
// and the last of them may be of any length.
fn back_and_forth_size(turns: [Turn]) -> Size {
  if turns[1].action == turns[0].action or turns[1].start - turns[0].end >= quick_ticks { return 1 }
  for at in 2..turns.size {
    is_quick = turns[at].start - turns[at - 1].start <= quick_ticks
    if not is_quick or turns[at].action != turns[at - 2].action { return at }
  }

  turns.size
}

// Two steps of a sequence are meant to alternate, so long as each gets to finish.
fn is_routine(tree: Tree, spell: [Turn]) -> Bool {
  tree.kind(tree.common_ancestor(spell[0].action, spell[1].action)) is :sequence(_)
    and spell.all(turn => turn.ending != :interrupted)
}
