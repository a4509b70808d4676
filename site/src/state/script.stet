// The ways to change the situations and their facts.
import ../rules/conditions { FactId }
import ../rules/project { Track }
import ./playback
import ./workshop

pub fn set_track(fact: FactId, track: Track, gesture: Text? = none) {
  if track == playback.situation.track(fact) { return }
  var changed = copy workshop.project
  changed.situations[playback.situation_index].tracks[fact] = track
  workshop.change_to(changed, gesture: gesture)
}
