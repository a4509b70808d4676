// One box of the tree, showing how it fared on the current tick.
import icons { Icon }
import ../rules/layout { note_height }
import ../rules/words { SmallPrint }
import ../state/boxes
import ../state/hand
import ../state/playback
import ../state/workshop
import ./board
import ./symbols

pub view NodeBox(at: Size) {
  frame = workshop.placement.boxes[at]
  node = workshop.tree.nodes[at]
  SmallPrint { caption, notes } = workshop.small_print[at]
  corner = if node.kind is :test(_) { 22 } else { 9 }
  status = playback.tick.statuses[at]
  verdict = workshop.analysis.verdict(at)
  progress = if playback.tick.action == at { some(playback.tick.progress) } else { none }

  <g
    id="box-{node.id}"
    class="box sort-{node.kind.sort().name} {status.name}"
    class.lit={status.is_busy()}
    class.unreachable={verdict == :unreachable}
    class.crowded={verdict == :crowded}
    class.cut-off={verdict == :cut_off}
    class.lifted={hand.held_branch is some(branch) and workshop.tree.is_within(at, branch)}
    role="button"
    tabindex="0"
    aria-label="{workshop.titles[at]}, {node.kind.sort().name}, {status.name}{notes.map(note => ", {note}").join("")}"
    aria-pressed={boxes.selected == at}
    on.pointerdown={
      hand.press(:placed(node.id), event)
      boxes.select(node.id)
    }
    on.click={boxes.select(node.id)}
    // Only the keyboard's focus is visible, so the board never moves under a pointer.
    on.focus={board.pan_to(".box:focus-visible")}
    on.keydown.enter={boxes.select(node.id)}
    on.keydown.space.prevent={boxes.select(node.id)}
    style.transform="translate({frame.x}px, {frame.y}px)"
  >
    <rect
      class="halo"
      x="-4"
      y="-4"
      width={frame.width + 8}
      height={frame.height + 8}
      rx={corner + 4}
    />
    <rect class="face" width={frame.width} height={frame.height} rx={corner}/>
    <circle class="disc" cx="22" cy="22" r="14"/>
    <g class="glyph" transform="translate(14 14) scale(0.667)">
      <Icon name={symbols.of_sort(node.kind.sort())}/>
    </g>
    <text class="title" x="43" y="20">{workshop.titles[at]}</text>
    <text class="caption" x="43" y="35">{words.caption(node, caption, verdict, progress)}</text>
    for line, note in notes key line {
      <text class="note" x="43" y={35 + (line + 1) * note_height}>{note}</text>
    }
    // Failure is a word, since a cross in the corner looks like a button that deletes the box.
    if status == :failed {
      <text class="failure" x={frame.width - 20} y="4">"failed"</text>
    } else if status.is_success() {
      <g class="mark" transform="translate({frame.width - 6} 5)">
        <circle r="9"/>
        <g class="glyph" transform="translate(-6 -6) scale(0.5)"><Icon name={icons.check}/></g>
      </g>
    }
  </g>
}
