// The findings, each of which can be shown on the board and perhaps repaired.
import icons { Icon }
import ../rules/findings { Finding }
import ../rules/repairs { Repair }
import ../rules/words
import ../state/boxes
import ../state/playback
import ../state/workshop
import ./board
import ./symbols

pub view Problems() {
  if workshop.problem_count == 0 and workshop.tree.count() > 1 {
    <div class="all-clear">
      <Icon name={icons.shield_check}/>
      <p><b>"No problems found."</b> " Paint a harder situation, and see if that lasts."</p>
    </div>
  }
  <ul id="findings" aria-label="Findings" tabindex="-1">
    for at, finding in workshop.report key at { <Card finding={finding}/> }
  </ul>
}

view Card(finding: Finding) {
  <li class="finding {finding.topic.name}">
    <header>
      <Icon name={symbols.of_topic(finding.topic)}/>
      <h3><span class="topic">"{finding.topic.label}: "</span> {finding.subject}</h3>
    </header>
    <p>{finding.detail}</p>
    <footer>
      <button class="small" aria-label="Show {finding.subject}" on.click={show(finding)}>
        "Show"
      </button>
      if finding.repair is some(repair) {
        label = words.repair(workshop.analysis, repair)

        // With this key, a button that has the focus never turns into a different repair.
        <button
          key={label}
          class="small repair"
          data-allow-double-press=""
          on.click={mend(repair, event.click_count)}
        >
          {label}
        </button>
      }
    </footer>
  </li>
}

// The next card slides under the pointer, so the second half of a double click is ignored. The
// button still has to hear it, or that press would leave the focus on the next card's repair.
fn mend(repair: Repair, click_count: Int) {
  if click_count < 2 { boxes.apply(repair) }
  Window.focus("findings")
}

fn show(finding: Finding) {
  id = workshop.tree.nodes[finding.node].id
  boxes.select(id)
  board.pan_to("#box-{id}")
  Window.scroll_into_view("canvas")
  sighting = finding.sighting else return
  playback.show_situation(sighting.situation)
  playback.go_to(sighting.tick)
}
