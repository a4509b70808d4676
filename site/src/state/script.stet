// The ways to change the situations and their facts.
import ../rules/conditions { FactId }
import ../rules/project { Fact, Scale, Scenery, Situation, Track, max_facts, max_situations }
import ../rules/tree { name_from }
import ./playback
import ./workshop

pub live can_add_fact = workshop.project.facts.size < max_facts
pub live can_add_situation = workshop.project.situations.size < max_situations
pub live can_remove_situation = workshop.project.situations.size > 1

pub fn set_track(fact: FactId, track: Track, gesture: Text? = none) {
  if track == playback.situation.track(fact) { return }
  workshop.change(
    it => it.situations[playback.situation_index].tracks[fact] = track,
    gesture: gesture,
  )
}

pub fn add_situation() {
  append(Situation { name: "Situation {workshop.project.situations.size + 1}" })
}

pub fn duplicate_situation() {
  append(Situation { ..playback.situation, name: name_from("{playback.situation.title()} copy") })
}

fn append(situation: Situation) {
  workshop.change(it => it.situations.push(situation))
  playback.show_situation(workshop.project.situations.size - 1)
}

pub fn rename_situation(typed: Str) {
  at = playback.situation_index
  workshop.change(it => it.situations[at].name = name_from(typed), gesture: "rename situation {at}")
}

pub fn remove_situation() {
  workshop.change(it => _ = it.situations.remove(playback.situation_index))
}

pub fn add_fact(scale: Scale) {
  var id = 1
  while workshop.project.facts.any(fact => fact.id == id) { id += 1 }

  workshop.change(it => it.facts.push(Fact { id, name: "Fact {id}", scale }))
  Window.scroll_into_view("levels-{id}")
}

pub fn rename_fact(id: FactId, typed: Str) {
  workshop.change(it => it.facts[position(id)].name = name_from(typed), gesture: "rename fact {id}")
}

pub fn set_scenery(id: FactId, scenery: Scenery) {
  workshop.change(it => it.facts[position(id)].scenery = scenery)
}

// Why a fact has to stay, or none if it can be removed.
pub fn reason_to_keep(id: FactId) -> Str? {
  is_tested = workshop.tree.nodes.any(node => node.kind.condition()?.fact == id)
  is_changed = workshop.tree.nodes.any(node => node.effects.any(effect => effect.fact == id))
  match (is_tested, is_changed) {
    (true, true) => "It can't be deleted while a box tests it, or while an effect changes it."
    (true, false) => "It can't be deleted while a box tests it."
    (false, true) => "It can't be deleted while an effect changes it."
    _ if workshop.project.facts.size == 1 => "A project needs at least one fact."
    else => none
  }
}

pub fn remove_fact(id: FactId) {
  workshop.change(it => {
    for at in 0..it.situations.size { _ = it.situations[at].tracks.swap_remove(id) }
    it.facts.retain(fact => fact.id != id)
  })
}

fn position(id: FactId) -> Size {
  workshop.project.facts.find_where(fact => fact.id == id) else panic("no fact has this id")
}
