// Places a tree's boxes so that down means a lower priority, and across means later in a sequence.
import ./tree { Tree }

pub const box_height = 44
pub const note_height = 15
const least_box_width = 124
const tray_padding = 6
pub const row_gap = 10
pub const step_gap = 22
pub const indent = 56
const spine_inset = 20
const margin = 24

// A small tree is drawn in a picture of this size, so that its boxes don't fill the screen.
const least_width = 620
const least_height = 380

pub data Frame { x: Int = 0, y: Int = 0, width: Int = 0, height: Int = 0 }

pub fn Frame.right(self) -> Int { @x + @width }
pub fn Frame.bottom(self) -> Int { @y + @height }

// Each node has a box, and an area that holds its whole branch. A sequence's area is drawn as a
// tray.
pub data Layout { boxes: List<Frame>, areas: List<Frame> }

pub fn Layout.width(self) -> Int { max(least_width, @areas[0].right() + margin) }
pub fn Layout.height(self) -> Int { max(least_height, @areas[0].bottom() + margin) }

// `notes` has the extra lines of small print in each box.
pub fn of(tree: Tree, titles: [Text], notes: [List<Text>]) -> Layout {
  var layout = Layout {
    boxes: List.filled_by(tree.count(), at => box_around(titles[at], notes[at])),
    areas: List.filled(tree.count(), Frame {}),
  }

  layout.place(tree, 0, margin, margin + headroom(tree, 0))
  layout
}

fn box_around(title: Str, notes: [Text]) -> Frame {
  widest = max(text_width(title), notes.map(note => text_width(note) * 6 / 7).max() else 0)
  Frame { width: max(least_box_width, 58 + widest), height: box_height + notes.size * note_height }
}

// Text can't be measured before it's drawn, so this is a generous guess at the size of a title.
fn text_width(text: Str) -> Int {
  var width = 0
  for char in text.chars {
    width += match char {
      ' ' | 'i' | 'l' | 't' | 'f' | 'r' | 'j' => 5
      'm' | 'w' | 'M' | 'W' | '@' | '%' => 14
      'A'..='Z' | '≥' | '<' => 11
      '!'..='~' => 9
      else => 14
    }
  }

  width
}

// `y` is the top of the node's own box. A tray reaches above that.
fn Layout.place(edit self, tree: Tree, at: Size, x: Int, y: Int) {
  @boxes[at].x = if tree.kind(at) is :sequence(_) { x + tray_padding } else { x }
  @boxes[at].y = y
  area = if tree.kind(at) is :sequence(_) {
    @place_across(tree, at)
  } else {
    @place_below(tree, at)
  }

  @areas[at] = area
}

fn Layout.place_across(edit self, tree: Tree, sequence: Size) -> Frame {
  head = @boxes[sequence]
  var right = head.right(), bottom = head.bottom()
  for child in tree.children(sequence) {
    @place(tree, child, right + step_gap, head.y)
    right = @areas[child].right()
    bottom = max(bottom, @areas[child].bottom())
  }

  (x, y) = (head.x - tray_padding, head.y - headroom(tree, sequence))
  Frame { x, y, width: right + tray_padding - x, height: bottom + tray_padding - y }
}

fn Layout.place_below(edit self, tree: Tree, at: Size) -> Frame {
  var area = @boxes[at]
  for child in tree.children(at) {
    @place(tree, child, area.x + indent, area.bottom() + row_gap + headroom(tree, child))
    area.width = max(area.width, @areas[child].right() - area.x)
    area.height = @areas[child].bottom() - area.y
  }

  area
}

// How far the trays of a branch reach above its first box.
fn headroom(tree: Tree, at: Size) -> Int {
  if tree.kind(at) is not :sequence(_) { return 0 }
  tray_padding + (tree.children(at).map(child => headroom(tree, child)).max() else 0)
}

// A wire goes down from where it starts, if it has to, and then right to its box. `rank` is the
// box's place under a priority, counted from 1.
pub data Wire { from_x: Int, from_y: Int, to_x: Int, to_y: Int, rank: Int? }

pub fn Layout.wire_to(self, tree: Tree, at: Size) -> Wire? {
  group = try tree.parent(at)
  siblings = tree.children(group)
  index = try siblings.find(at)
  (head, to_x, to_y) = (@boxes[group], @boxes[at].x, @boxes[at].y + box_height / 2)
  if tree.kind(group) == :priority {
    return Wire { from_x: head.x + spine_inset, from_y: head.bottom(), to_x, to_y, rank: index + 1 }
  }

  previous = if index == 0 { head } else { @areas[siblings[index - 1]] }
  Wire { from_x: previous.right(), from_y: to_y, to_x, to_y, rank: none }
}
