// The boxes that can be added to the tree, with Undo and Redo.
import icons
import ../rules/tree { Sort }
import ../state/boxes
import ../state/hand
import ../state/workshop
import ./icon_button { IconButton }
import ./symbols { SortDisc }

pub view Toolbox() {
  <div class="toolbox">
    <span class="muted wide-only">"Add"</span>
    for sort in Sort.all {
      <button
        class="small"
        aria-label="Add {sort.name}"
        data-tip={sort.purpose}
        on.pointerdown={hand.press(:fresh(sort), event)}
        on.click={boxes.add(sort)}
      >
        <SortDisc sort={sort}/>
        {sort.label}
      </button>
    }
    <div class="history">
      <IconButton
        icon={icons.undo_2}
        label="Undo"
        disabled={not workshop.can_undo}
        on.click={workshop.take_back()}
      />
      <IconButton
        icon={icons.redo_2}
        label="Redo"
        disabled={not workshop.can_redo}
        on.click={workshop.redo()}
      />
    </div>
  </div>
}
