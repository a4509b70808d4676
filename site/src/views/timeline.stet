// The situations, with a lane for what the creature does and one for each fact.
import widgets/tabs
import ../rules/project { timeline_ticks }
import ../rules/turns { Turn }
import ../rules/words
import ../state/playback
import ../state/workshop
import ./fact_lane { FactLane }
import ./script_menus { AddFactMenu, SituationButtons }
import ./transport { Transport }

pub view Timeline() {
  live situations = workshop.project.situations

  <section class="timeline" aria-label="Timeline" tabindex="-1">
    <header>
      <Transport/>
      <div class="situations">
        <tabs.Tabs
          id="situations"
          aria-label="Situations"
          items={List.filled_by(@situations.size, at => at)}
          selected={playback.situation_index}
          on.select={playback.show_situation(value)}
        >
          view label(at) { {@situations[at].title()} }
        </tabs.Tabs>
        <SituationButtons/>
      </div>
    </header>
    <tabs.Panel id="situations" class="scroller">
      <div class="lanes">
        <div class="add-fact"><AddFactMenu/></div>
        <Ruler/>
        <span class="lane-name">"Doing"</span>
        <div class="lane ribbon">
          for turn in playback.trial.turns key turn.start { <TurnBar turn={turn}/> }
        </div>
        for fact in workshop.project.facts { <FactLane fact={fact}/> }
        <div class="lane overlay">
          <div class="playhead" style.grid-column="{playback.now + 1}"></div>
        </div>
      </div>
    </tabs.Panel>
  </section>
}

// An unseen slider lies over the numbers, so that the keyboard and a finger can scrub too.
view Ruler() {
  <div class="lane ruler">
    for tick in 1..=timeline_ticks {
      <span aria-hidden="true" class.minor={tick % 5 != 0} class.now={tick == playback.now + 1}>
        "{tick}"
      </span>
    }
    <input
      type="range"
      aria-label="Current tick"
      min="1"
      max={timeline_ticks}
      value={playback.now + 1}
      on.input={playback.go_to(value - 1)}
    />
  </div>
}

view TurnBar(turn: Turn) {
  title = workshop.titles[turn.action]
  is_dithering = playback.trial.dithers.any(dither => dither.start <= turn.start < dither.last)

  <button
    class="plain turn"
    class.interrupted={turn.ending == :interrupted}
    class.dithering={is_dithering}
    tabindex="-1"
    title={words.turn(title, turn)}
    aria-label={words.turn(title, turn)}
    style.grid-column="{turn.start + 1} / {turn.end + 1}"
    style.--hue="{hue(turn.action)}"
    on.click={playback.go_to(turn.start)}
  >
    if turn.end - turn.start > 1 { {title} }
  </button>
}

// Steps of the golden angle keep the colors apart, and counting by id keeps them through a move.
fn hue(action: Size) -> Int {
  id = workshop.tree.nodes[action].id
  older = workshop.tree.nodes.count(node => node.kind.takes_time() and node.id < id)
  (35 + older * 137) % 360
}
