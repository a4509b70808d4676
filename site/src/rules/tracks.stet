// The ways to change a fact along the timeline.
import ./conditions { Level }
import ./project { Track, timeline_ticks }

pub type TickIndex = Int where 0 <= it < timeline_ticks

// A point that the brush has touched.
pub data Dab { tick: TickIndex, level: Level }

// Paints a straight line, so that a quick stroke leaves no gaps.
pub fn stroked(track: Track, from: Dab, to: Dab) -> Track {
  claim result[to.tick] == to.level
  claim every tick, level in track {
    min(from.tick, to.tick) <= tick <= max(from.tick, to.tick) or result[tick] == level
  }

  var painted = copy track
  length = (to.tick - from.tick).abs()
  for tick in min(from.tick, to.tick) + 1..max(from.tick, to.tick) {
    along = (tick - from.tick).abs()
    painted[tick] = (from.level * (length - along) + to.level * along + length / 2) / length
  }

  painted[to.tick] = to.level
  painted
}

// Sets the level from a tick until the fact next changes.
pub fn held(track: Track, from: Dab) -> Track {
  claim every tick, level in track {
    is_held = from.tick <= tick and every earlier in from.tick..tick { track[earlier] == level }
    result[tick] == if is_held { from.level } else { level }
  }

  var changed = copy track
  for tick in from.tick..timeline_ticks {
    if track[tick] != track[from.tick] { break }
    changed[tick] = from.level
  }

  changed
}

// A level that was chosen in a lane's field, and the track that it was chosen on.
pub data Choice { found: Track, dab: Dab }

pub fn Choice.track(self) -> Track { held(@found, @dab) }

// The arrow keys choose each level on their way, and one of those may join the next stretch. So
// choices in a row at one tick all start from the same track, unless something else has changed it.
pub fn choose(track: Track, dab: Dab, last: Choice?) -> Choice {
  claim result.track()[dab.tick] == dab.level

  // Whatever was chosen before, only this tick and the rest of its stretch can change.
  claim every tick, level in track {
    is_in_stretch = dab.tick <= tick and every earlier in dab.tick..tick { track[earlier] == level }
    result.track()[tick] == level or (is_in_stretch and result.track()[tick] == dab.level)
  }

  if last is some(before) and before.dab.tick == dab.tick and before.track() == track {
    return Choice { ..before, dab }
  }

  Choice { found: track, dab }
}
