// What a fact's lane draws, besides its painting.
import ./conditions { FactId, Level }
import ./levels
import ./project { Fact }
import ./run { Run }
import ./tick { effects_due }
import ./tree { Tree }

// An effect of `action` took a fact from one level to another, on the way to this tick.
pub data Shift { tick: Size, action: Size, from: Level, to: Level }

// The level that the tree was given on each tick.
pub fn given(played: Run, fact: FactId) -> List<Level> {
  claim result.size == played.ticks.size
  claim every now, level in result { level == played.ticks[now].world.level(fact) }

  played.ticks.map(tick => tick.world.level(fact))
}

pub fn shifts(tree: Tree, played: Run, fact: Fact) -> List<Shift> {
  // There's a mark on just the ticks when the effects that are due change the level.
  claim every shift in result {
    0 < shift.tick < played.ticks.size and is_shifted(tree, played, fact, shift.tick)
  }

  claim every tick in 1..played.ticks.size {
    if is_shifted(tree, played, fact, tick) {
      any shift in result { shift.tick == tick }
    }
  }

  var found = List<Shift>()
  for tick in 1..played.ticks.size {
    last = played.ticks[tick - 1]
    action = last.finished() else continue
    from = last.world.level(fact.id)
    to = levels.affected(fact, from, tree.nodes[action].effects)
    if to != from { found.push(Shift { tick, action, from, to }) }
  }

  found
}

spec fn is_shifted(tree: Tree, played: Run, fact: Fact, tick: Size) -> Bool {
  require 0 < tick < played.ticks.size

  last = played.ticks[tick - 1]
  level = last.world.level(fact.id)
  levels.after_effects(fact, level, effects_due(tree, last)) != level
}
