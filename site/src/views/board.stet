// The drawing of the tree.
import extra/zoomable { Zoomable }
import ../state/playback
import ../state/workshop
import ./node_box { NodeBox }

pub view Board() {
  <Zoomable label="The behavior tree" fills>
    <svg id="board" viewBox="0 0 {workshop.placement.width()} {workshop.placement.height()}">
      for at, node in workshop.tree.nodes key node.id {
        if node.kind is :sequence(_) { <Tray at={at}/> }
      }
      // A priority's wires share a trunk, so the lit ones are drawn last.
      for lit in [false, true] {
        for at, node in workshop.tree.nodes key node.id {
          if is_lit(at) == lit { <WireTo at={at}/> }
        }
      }
      for at, node in workshop.tree.nodes key node.id { <NodeBox at={at}/> }
    </svg>
  </Zoomable>
}

view Tray(at: Size) {
  area = workshop.placement.areas[at]

  <rect class="tray" x={area.x} y={area.y} width={area.width} height={area.height} rx="14"/>
}

view WireTo(at: Size) {
  wire = workshop.placement.wire_to(workshop.tree, at) else return

  <g class="wire" class.lit={is_lit(at)}>
    <path d="M{wire.from_x} {wire.from_y} V{wire.to_y} H{wire.to_x - 2} m-5 -4 l5 4 l-5 4"/>
    if wire.rank is some(rank) {
      <circle cx={wire.from_x + 17} cy={wire.to_y} r="9"/>
      <text x={wire.from_x + 17} y={wire.to_y + 4}>"{rank}"</text>
    }
  </g>
}

// Whether the running branch goes along the wire to this node.
fn is_lit(at: Size) -> Bool {
  group = workshop.tree.parent(at) else return false
  playback.tick.statuses[group].is_busy() and playback.tick.statuses[at] is not :skipped | :failed
}
