// All that a member makes: a tree, the facts that it tests, and situations to run it through.
import json { Json }
import ./conditions { Condition, FactId, Level, World, max_level }
import ./effects { Effect }
import ./outline { Outline }
import ./tree { Name }

pub const timeline_ticks = 40
pub const max_facts = 8
pub const max_situations = 6

// A flag is yes or no, and a gauge goes from 0 to 10.
pub type Scale = flag | gauge

// What a fact does to the village. It makes no difference to the run.
pub table Scenery | label: Str {
  nothing         | "Nothing"
  wolf            | "A wolf coming closer"
  hunger          | "A rumbling stomach"
  visitor         | "A visitor"
  night           | "Nightfall"
  rain            | "Rain"
}

pub data Fact { key id: FactId, name: Name, scale: Scale, scenery: Scenery = :nothing }

pub fn Fact.title(self) -> Text {
  if @name.is_blank() { "Unnamed fact" } else { @name.trim() }
}

pub fn Fact.highest(self) -> Level {
  if @scale == :flag { 1 } else { max_level }
}

pub fn Fact.usual_test(self) -> Condition {
  Condition { fact: @id, comparison: :at_least, threshold: if @scale == :flag { 1 } else { 5 } }
}

// Only a gauge can be raised or lowered.
pub fn Fact.allows(self, effect: Effect) -> Bool {
  effect.fact == @id
    and if effect.verb == :set { effect.amount <= @highest() } else { @scale == :gauge }
}

pub fn Fact.usual_effect(self) -> Effect {
  match @scale {
    :flag => Effect { fact: @id, verb: :set, amount: 0 }
    :gauge => Effect { fact: @id, verb: :lower, amount: 1 }
  }
}

// The same effect on this fact instead, or the usual one if that wouldn't suit its scale.
pub fn Fact.adopted(self, effect: Effect) -> Effect {
  claim @allows(result)

  moved = Effect { ..effect, fact: @id }
  if @allows(moved) { moved } else { @usual_effect() }
}

// A fact's level on each tick.
pub type Track = List<Level> where it.size == timeline_ticks

pub data Situation { name: Name, tracks: Map<FactId, Track> = Map() }

pub fn Situation.title(self) -> Text {
  if @name.is_blank() { "Untitled" } else { @name.trim() }
}

pub fn Situation.track(self, fact: FactId) -> Track {
  claim every tick, level in result { level == painted(self, fact, tick) }

  @tracks.get(fact) else List.filled(timeline_ticks, Level(0))
}

pub fn Situation.worlds(self) -> List<World> {
  claim is_as_painted(self, result)

  var worlds = List.filled(timeline_ticks, World {})
  for fact, track in @tracks {
    invariant every now, world in worlds {
      every id: FactId {
        world.level(id) == if _rest.has(id) { 0 } else { painted(self, id, now) }
      }
    }

    spec earlier = worlds
    for tick, level in track {
      invariant every now, world in worlds {
        every id: FactId {
          world.level(id)
            == if id == fact and now < tick { track[now] } else { earlier[now].level(id) }
        }
      }

      worlds[tick].levels[fact] = level
    }
  }

  worlds
}

// On every tick, every fact has the level that was painted there.
pub spec fn is_as_painted(situation: Situation, worlds: [World]) -> Bool {
  worlds.size == timeline_ticks and every tick, world in worlds {
    every fact: FactId { world.level(fact) == painted(situation, fact, tick) }
  }
}

pub spec fn painted(situation: Situation, fact: FactId, tick: Size) -> Int {
  require tick < timeline_ticks

  if situation.tracks.get(fact) is some(track) { track[tick] } else { 0 }
}

pub data Project { outline: Outline, facts: List<Fact>, situations: List<Situation> }
  where is_consistent(outline, facts, situations) and are_allowed(outline, facts)

pub Project is Json

// Every test and every track is about a fact that exists, and stays within that fact's scale.
fn is_consistent(outline: Outline, facts: [Fact], situations: [Situation]) -> Bool {
  tests = outline.rows.filter_map(row => row.kind.condition())
  1 <= facts.size <= max_facts
    and 1 <= situations.size <= max_situations
    and Set.of(facts.map(fact => fact.id)).size == facts.size
    and tests.all(condition => is_in_scale(facts, condition.fact, condition.threshold))
    and situations.all(
      it => it.tracks.all((id, track) => is_in_scale(facts, id, track.max() else 0))
    )
}

fn is_in_scale(facts: [Fact], id: FactId, level: Level) -> Bool {
  facts.any(fact => fact.id == id and level <= fact.highest())
}

// Every effect is on a fact that exists, and suits that fact's scale.
fn are_allowed(outline: Outline, facts: [Fact]) -> Bool {
  outline.rows.all(row => row.effects.all(effect => facts.any(fact => fact.allows(effect))))
}

pub spec fn have_their_own_ids(facts: [Fact]) -> Bool { facts.all_distinct(fact => fact.id) }

pub proof fn facts_have_their_own_ids(project: Project) { claim have_their_own_ids(project.facts) }

pub proof fn painting_is_on_the_scale(project: Project, situation: Situation, fact: Fact) {
  require project.situations.has(situation) and project.facts.has(fact)
  claim every tick in 0..timeline_ticks { painted(situation, fact.id, tick) <= fact.highest() }

  facts_have_their_own_ids(project)
}

pub fn Project.fact(self, id: FactId) -> Fact {
  @facts.first_where(fact => fact.id == id) else panic("no fact has this id")
}
