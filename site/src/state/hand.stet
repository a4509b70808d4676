// The box that's being dragged, and where it would land.
import page
import extra/sortable/dragging
import ../rules/sockets { Socket }
import ../rules/tree { NodeId, Sort }
import ./boxes
import ./workshop

pub type Piece = fresh(Sort) | placed(NodeId)

pub var held: Piece? = none
pub var target: Socket? = none

live drag = dragging.drag<Piece>(
  on.lift: @held = value,
  on.follow: aim(),
  on.drop: put_down(),
  on.cancel: let_go(),
)

pub live pointer = @drag.pointer
pub live held_branch = if @held is some(:placed(id)) { workshop.tree.find(id) } else { none }

// A finger pans the board and scrolls the page, so it moves boxes with the inspector's buttons.
pub fn press(piece: Piece, event: PointerEvent) {
  if event.touch { return }
  event.stop_propagation()
  @drag.begin(piece, event.handle)
}

pub fn cancel() {
  @drag.stop()
  let_go()
}

fn aim() { @target = socket_under_pointer() }

fn socket_under_pointer() -> Socket? {
  (x, y) = try pointer_on_board()
  if @held_branch is some(at)
      and sockets.squared_distance(workshop.placement.areas[at], x, y) == 0 {
    return none
  }

  sockets.nearest(sockets.all(workshop.tree, workshop.placement, @held_branch), x, y)
}

// The sheet covers the whole drawing, so measuring it allows for any zoom.
fn pointer_on_board() -> (Int, Int)? {
  (frame, sheet) = (try page.rect(".zoomable-frame"), try page.rect("#sheet"))
  if not frame.overlaps(page.Rect { x: @pointer.x, y: @pointer.y, width: 1.0, height: 1.0 }) {
    return none
  }

  scale = F64(workshop.placement.width()) / sheet.width
  (
    try ((@pointer.x - sheet.x) * scale).round().to_int(),
    try ((@pointer.y - sheet.y) * scale).round().to_int(),
  )
}

fn put_down() {
  match (copy @held, socket_under_pointer()) {
    (some(:fresh(sort)), some(socket)) => boxes.add_at(sort, socket.place)
    (some(:placed(id)), some(socket)) => boxes.move(id, socket.place)
    else => {}
  }

  let_go()
}

fn let_go() { (@held, @target) = (none, none) }
