// The selected box's settings, and where it's wired.
import icons
import ../rules/explain
import ../rules/project { Project }
import ../rules/rewire { Place }
import ../rules/tree { Node, NodeId }
import ../state/boxes
import ../state/playback
import ../state/workshop
import ./guide { Guide }
import ./icon_button { IconButton }
import ./settings { Settings }
import ./symbols { SortDisc }

pub view Inspector() {
  <aside class="inspector" aria-label="Selected box" tabindex="-1">
    if boxes.selected is some(at) {
      <Details key={workshop.tree.nodes[at].id} at={at} node={workshop.tree.nodes[at]}/>
    } else {
      <Guide/>
    }
  </aside>
}

view Details(at: Size, node: Node) {
  <header>
    <h2><SortDisc sort={node.kind.sort()}/> {node.kind.sort().label}</h2>
    <IconButton icon={icons.x} label="Deselect" on.click={boxes.select(none)}/>
  </header>
  <p class="why">
    <b>"Tick {playback.now + 1}: "</b>
    {explain.why(workshop.project, workshop.analysis, playback.situation_index, playback.now, at)}
  </p>
  <Settings node={node}/>
  if node.parent is some(parent) {
    <WiredTo at={at} id={node.id} parent={workshop.tree.nodes[parent].id}/>
    <Buttons node={node} is_ranked={workshop.tree.kind(parent) == :priority}/>
  }
}

// The arrow keys move the box to each group on their way, so this remembers where it came from.
view WiredTo(at: Size, id: NodeId, parent: NodeId) {
  // The box's old place, and the project as this field last left it.
  var trip: (Place, Project)? = none

  // Anything else ends the trip, including a touch that leaves the focus here.
  task end_trip {
    restart on workshop.project

    if @trip?.1 == workshop.project { await Window.wait_for_press_outside("#wired-to") }
    @trip = none
  }

  fn choose(group: NodeId) {
    home = copy (@trip?.0 else boxes.place_of(id) else return)
    boxes.move(id, if group == home.group { home } else { Place { group } })
    if boxes.place_of(id)?.group == group { @trip = (home, workshop.project) }
  }

  <label>
    "Wired to"
    <select id="wired-to" value={parent} on.change={choose(value)} on.blur={@trip = none}>
      for other, group in workshop.tree.nodes key group.id {
        if group.kind.is_group() and not workshop.tree.is_within(other, at) {
          <option value={group.id}>{workshop.titles[other]}</option>
        }
      }
    </select>
  </label>
}

view Buttons(node: Node, is_ranked: Bool) {
  <footer>
    <IconButton
      icon={if is_ranked { icons.arrow_up } else { icons.arrow_left }}
      label="Move earlier"
      disabled={boxes.earlier_place(node.id) is none}
      on.click={boxes.move_earlier(node.id)}
    />
    <IconButton
      icon={if is_ranked { icons.arrow_down } else { icons.arrow_right }}
      label="Move later"
      disabled={boxes.later_place(node.id) is none}
      on.click={boxes.move_later(node.id)}
    />
    <IconButton icon={icons.copy_plus} label="Duplicate box" on.click={boxes.duplicate(node.id)}/>
    <IconButton icon={icons.trash} label="Delete box" on.click={boxes.remove(node.id)}/>
  </footer>
}
