// The drawing of the tree.
import icons { Icon }
import extra/zoomable { Zoomable }
import ../rules/words
import ../state/workshop
import ./symbols

pub view Board() {
  <Zoomable label="The behavior tree" fills>
    <svg id="board" viewBox="0 0 {workshop.placement.width()} {workshop.placement.height()}">
      for at, node in workshop.tree.nodes key node.id {
        if node.kind is :sequence(_) { <Tray at={at}/> }
      }
      for at, node in reverse workshop.tree.nodes key node.id { <WireTo at={at}/> }
      for at, node in workshop.tree.nodes key node.id { <NodeBox at={at}/> }
    </svg>
  </Zoomable>
}

view Tray(at: Size) {
  area = workshop.placement.areas[at]

  <rect class="tray" x={area.x} y={area.y} width={area.width} height={area.height} rx="14"/>
}

view WireTo(at: Size) {
  wire = workshop.placement.wire_to(workshop.tree, at) else return

  <g class="wire">
    <path d="M{wire.from_x} {wire.from_y} V{wire.to_y} H{wire.to_x - 2} m-5 -4 l5 4 l-5 4"/>
    if wire.rank is some(rank) {
      <circle cx={wire.from_x + 17} cy={wire.to_y} r="9"/>
      <text x={wire.from_x + 17} y={wire.to_y + 4}>"{rank}"</text>
    }
  </g>
}

view NodeBox(at: Size) {
  frame = workshop.placement.boxes[at]
  kind = workshop.tree.kind(at)

  <g class="box sort-{kind.sort().name}" style.transform="translate({frame.x}px, {frame.y}px)">
    <rect
      class="face"
      width={frame.width}
      height={frame.height}
      rx={if kind is :test(_) { 22 } else { 9 }}
    />
    <circle class="disc" cx="22" cy="22" r="14"/>
    <g class="glyph" transform="translate(14 14) scale(0.667)">
      <Icon name={symbols.of_sort(kind.sort())}/>
    </g>
    <text class="title" x="43" y="20">{workshop.titles[at]}</text>
    <text class="caption" x="43" y="35">{words.caption(kind)}</text>
  </g>
}
