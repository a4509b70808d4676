// When something was seen, which is where a card's Show goes.

// A tick of one of the project's situations. Both are counted from 0.
pub data Sighting { situation: Size, tick: Size }

// The situations are in their order, and so are the ticks of each.
pub spec fn Sighting.is_before(self, other: Sighting) -> Bool {
  @situation < other.situation or (@situation == other.situation and @tick < other.tick)
}
