// What a creature knows on one tick, and the questions that a test can ask about it.

pub const max_level = 10

pub type FactId = Int

// A fact that's only yes or no has the level 1 or 0.
pub type Level = Int where 0 <= it <= max_level

// Every level is at least 0, so a threshold of 0 would test nothing.
pub type Threshold = Int where 1 <= it <= max_level

// The facts on one tick. A fact that the situation never sets is at 0.
pub data World { levels: Map<FactId, Level> = Map() }

pub fn World.level(self, fact: FactId) -> Level { @levels.get(fact) else 0 }

pub type Comparison = at_least | below
pub data Condition { fact: FactId, comparison: Comparison, threshold: Threshold }

pub fn Condition.holds(self, world: World) -> Bool {
  // A level that's exactly the threshold is at least it, and isn't below it.
  spec is_below = (world.levels.get(@fact) else 0) < @threshold
  claim result == (is_below == (@comparison == :below))

  match @comparison {
    :at_least => world.level(@fact) >= @threshold
    :below => world.level(@fact) < @threshold
  }
}

pub fn Condition.opposite(self) -> Condition {
  claim every world: World { result.holds(world) != @holds(world) }

  Condition { ..self, comparison: if @comparison == :below { :at_least } else { :below } }
}

// Whether `other` is sure to hold whenever this does.
pub fn Condition.implies(self, other: Condition) -> Bool {
  claim every world: World {
    if result and @holds(world) { other.holds(world) }
  }

  if @fact != other.fact or @comparison != other.comparison { return false }
  match @comparison {
    :at_least => @threshold >= other.threshold
    :below => @threshold <= other.threshold
  }
}
