// The drawing of the tree.
import page
import extra/zoomable { Zoom, Zoomable }
import ../rules/sockets
import ../state/boxes
import ../state/hand
import ../state/playback
import ../state/workshop
import ./node_box { NodeBox }
import ./symbols { SortDisc }

var zoom = Zoom.new()

// Pans a board that's zoomed in to the box with this selector, unless all of that is in view.
pub fn pan_to(selector: Str) {
  (some(box), some(frame), some(whole)) =
    (page.rect(selector), page.rect(".zoomable-frame"), page.rect("#board")) else return
  is_in_view = frame.x <= box.x <= frame.x + frame.width - box.width
    and frame.y <= box.y <= frame.y + frame.height - box.height
  if is_in_view { return }
  @zoom = Zoom.new(
    scale: @zoom.scale,
    x: (box.x + box.width / 2.0 - whole.x) / whole.width,
    y: (box.y + box.height / 2.0 - whole.y) / whole.height,
  )
}

pub view Board() {
  <Zoomable label="The behavior tree" zoom={edit @zoom} fills>
    <svg id="board" viewBox="0 0 {workshop.placement.width()} {workshop.placement.height()}">
      <rect
        id="sheet"
        width={workshop.placement.width()}
        height={workshop.placement.height()}
        fill="transparent"
        role="presentation"
        on.click={boxes.select(none)}
      />
      for at, node in workshop.tree.nodes key node.id {
        if node.kind is :sequence(_) { <Tray at={at}/> }
      }
      // A priority's wires share a trunk, so the lit ones are drawn last.
      for lit in [false, true] {
        for at, node in workshop.tree.nodes key node.id {
          if is_lit(at) == lit { <WireTo at={at}/> }
        }
      }
      for at, node in workshop.tree.nodes key node.id { <NodeBox at={at}/> }
      if workshop.tree.count() == 1 {
        <text class="hint" x="310" y="180">"This creature has nothing to do yet."</text>
        <text class="hint" x="310" y="206">"Add a sequence, then a test, and then an action."</text>
      }
      if hand.held is not none { <Sockets/> }
    </svg>
  </Zoomable>
}

view Sockets() {
  for at, socket in sockets.all(workshop.tree, workshop.placement, hand.held_branch) key at {
    mark = socket.mark
    <rect
      class="socket"
      class.whole={socket.is_whole_box}
      class.aimed={hand.target == socket}
      x={mark.x}
      y={mark.y}
      width={mark.width}
      height={mark.height}
      rx={if socket.is_whole_box { 9 } else { 3 }}
    />
  }
}

view Tray(at: Size) {
  area = workshop.placement.areas[at]

  <rect class="tray" x={area.x} y={area.y} width={area.width} height={area.height} rx="14"/>
}

view WireTo(at: Size) {
  wire = workshop.placement.wire_to(workshop.tree, at) else return

  <g class="wire" class.lit={is_lit(at)}>
    <path d="M{wire.from_x} {wire.from_y} V{wire.to_y} H{wire.to_x - 2} m-5 -4 l5 4 l-5 4"/>
    if wire.rank is some(rank) {
      <circle cx={wire.from_x + 17} cy={wire.to_y} r="9"/>
      <text x={wire.from_x + 17} y={wire.to_y + 4}>"{rank}"</text>
    }
  </g>
}

// Whether the running branch goes along the wire to this node.
fn is_lit(at: Size) -> Bool {
  group = workshop.tree.parent(at) else return false
  playback.tick.statuses[group].is_busy() and playback.tick.statuses[at] is not :skipped | :failed
}

// Follows the pointer while a box is being dragged.
pub view HeldBox() {
  (sort, title) = match (hand.held, hand.held_branch) {
    (some(:fresh(fresh)), _) => (fresh, "{fresh.label}")
    (_, some(at)) => (workshop.tree.kind(at).sort(), copy workshop.titles[at])
    else => return
  }

  <div class="held" style.left="{hand.pointer.x}px" style.top="{hand.pointer.y}px">
    <SortDisc sort={sort}/> {title}
  </div>
}
