// One fact's level on each tick of the situation that's on show.
import ../rules/project { Fact }
import ../state/playback

pub view FactLane(fact: Fact) {
  live track = playback.situation.track(fact.id)

  <div class="fact-name">{fact.title()}</div>
  <div class="lane levels {fact.scale.name}" id="levels-{fact.id}">
    for tick, level in @track key tick {
      <div class="bar" data-level={level} style.height="{level * 100 / fact.highest()}%"></div>
    }
  </div>
}
