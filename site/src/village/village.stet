// A little village in which the creature acts out the current tick.
import ../rules/conditions { max_level }
import ../rules/events { Change }
import ../rules/project { Scenery }
import ../rules/tree { Pose }
import ../state/playback
import ../state/workshop
import ./backdrop { Fence, Landscape, Lights, Rain }
import ./figures { Guard, Visitor, Wolf }

pub view Village() {
  live action = playback.tick.action
  live pose = if @action is some(at) and workshop.tree.kind(at) is :action(_, acted) {
    acted
  } else {
    Pose.stand
  }

  <figure class="village">
    <svg viewBox="0 0 360 190" role="img" aria-label="The creature in its village: {@pose.label}">
      <Landscape darkness={share(:night)}/>
      <Fence/>
      <g class="fading night" style.opacity="{share(:night)}"><Lights/></g>
      <g class="moving wolf" style.transform="translate({392.0 - 112.0 * share(:wolf)}px, 172px)">
        <Wolf/>
      </g>
      <g class="fading visitor" style.opacity="{share(:visitor)}" transform="translate(150 174)">
        <Visitor/>
      </g>
      <g class="moving" style.transform="translate({spot(@pose, playback.tick.progress)}px, 176px)">
        <Guard pose={@pose} hunger={share(:hunger)} is_idle={@action is none}/>
      </g>
      <g class="fading" style.opacity="{share(:rain)}"><Rain/></g>
    </svg>
    <Narration/>
  </figure>
}

// What the log says about this tick, in order.
view Narration() {
  events = playback.trial.run.log.filter(event => event.tick == playback.now)

  <figcaption>
    for at, entry in events key at {
      <span class={entry.change.name}>
        "{verb(entry.change)} " <b>{workshop.titles[entry.action]}</b>
      </span>
    }
    if events.is_empty() {
      match playback.tick.action {
        some(at) => <span>"Carries on with " <b>{workshop.titles[at]}</b></span>
        none => <span>"Has nothing to do"</span>
      }
    }
  </figcaption>
}

table verb(change: Change) -> Str {
  :stopped  => "Stops"
  :started  => "Starts"
  :finished => "Finishes"
}

// How strongly some scenery shows, from 0 to 1. If several facts show it, the highest counts.
fn share(scenery: Scenery) -> F64 {
  shown = workshop.project.facts.filter(fact => fact.scenery == scenery)
  levels = shown.map(fact => playback.tick.world.level(fact.id) * max_level / fact.highest())
  F64(levels.max() else 0) / F64(max_level)
}

// How far across the village the creature stands.
table spot(pose: Pose, progress: Int) -> Int {
  :flee                               | _ => 30
  :dine                               | _ => 76
  :walk                               | _ => max(80, 150 - progress * 30)
  :ring                               | _ => 136
  :patrol                             | _ => 178 + (progress % 7) * 7
  :stand or :snack or :talk or :sleep | _ => 194
  :fight                              | _ => 234
}
