// The findings, each of which can be shown on the board and perhaps repaired.
import icons { Icon }
import ../rules/findings { Finding }
import ../rules/words
import ../state/boxes
import ../state/playback
import ../state/workshop
import ./board
import ./symbols

pub view Problems() {
  if workshop.problem_count == 0 and workshop.tree.count() > 1 {
    <div class="all-clear">
      <Icon name={icons.shield_check}/>
      <p><b>"No problems found."</b> " Paint a harder situation, and see if that lasts."</p>
    </div>
  }
  <ul tabindex="-1">
    for at, finding in workshop.report key at { <Card finding={finding}/> }
  </ul>
}

view Card(finding: Finding) {
  <li class="finding {finding.topic.name}">
    <header>
      <Icon name={symbols.of_topic(finding.topic)}/>
      <h3><span class="topic">"{finding.topic.label}: "</span> {finding.subject}</h3>
    </header>
    <p>{finding.detail}</p>
    <footer>
      <button class="small" aria-label="Show {finding.subject}" on.click={show(finding)}>
        "Show"
      </button>
      if finding.repair is some(repair) {
        // The next card slides under the pointer, so the second half of a double click is ignored.
        <button class="small repair" on.click={if event.click_count < 2 { boxes.apply(repair) }}>
          {words.repair(workshop.analysis, repair)}
        </button>
      }
    </footer>
  </li>
}

fn show(finding: Finding) {
  id = workshop.tree.nodes[finding.node].id
  boxes.select(id)
  board.pan_to("#box-{id}")
  Window.scroll_into_view("canvas")
  sighting = finding.sighting else return
  playback.show_situation(sighting.situation)
  playback.go_to(sighting.tick)
}
