// The places on the board where a dragged box can be plugged in.
import ./layout { Frame, Layout, box_height, indent, row_gap, step_gap }
import ./rewire { Place }
import ./tree { Tree }

// A box that's dropped further than this from every socket stays where it was.
const snap_distance = 60

// A group's own box counts as this far away at best, so that its edges belong to the thin gaps.
const box_handicap = 20
const bar_thickness = 6
const bar_length = 130

// `mark` is a bar in the gap between two siblings, or a group's own box for its last place.
pub data Socket { place: Place, mark: Frame, is_whole_box: Bool = false }

// `held` is the branch that's being moved, which can't be plugged into itself.
pub fn all(tree: Tree, layout: Layout, held: Size?) -> List<Socket> {
  var sockets = List<Socket>()
  for at, group in tree.nodes {
    if not group.kind.is_group() or (held is some(branch) and tree.is_within(at, branch)) {
      continue
    }

    (head, area, is_ranked) = (layout.boxes[at], layout.areas[at], group.kind == :priority)
    for child in tree.children(at) {
      next = layout.areas[child]
      mark = if is_ranked {
        flat_bar(head, next.y - row_gap / 2)
      } else {
        upright_bar(head, next.x - step_gap / 2)
      }

      sockets.push(Socket { place: Place { group: group.id, before: tree.nodes[child].id }, mark })
    }

    end = if is_ranked {
      flat_bar(head, area.bottom() + row_gap / 2)
    } else {
      upright_bar(head, area.right())
    }

    sockets.push(Socket { place: Place { group: group.id }, mark: end })
    sockets.push(Socket { place: Place { group: group.id }, mark: head, is_whole_box: true })
  }

  sockets
}

// Where the bars of nested priorities overlap, the one that's indented further wins.
pub fn nearest(sockets: [Socket], x: Int, y: Int) -> Socket? {
  closest = try sockets.min_by(socket => {
    least = if socket.is_whole_box { box_handicap * box_handicap } else { 0 }
    (max(least, squared_distance(socket.mark, x, y)), -socket.mark.x)
  })

  if squared_distance(closest.mark, x, y) <= snap_distance * snap_distance { closest } else { none }
}

pub fn squared_distance(frame: Frame, x: Int, y: Int) -> Int {
  (x - x.clamp(frame.x, frame.right())).pow(2) + (y - y.clamp(frame.y, frame.bottom())).pow(2)
}

fn flat_bar(head: Frame, y: Int) -> Frame {
  Frame { x: head.x + indent, y: y - bar_thickness / 2, width: bar_length, height: bar_thickness }
}

fn upright_bar(head: Frame, x: Int) -> Frame {
  Frame { x: x - bar_thickness / 2, y: head.y, width: bar_thickness, height: box_height }
}
