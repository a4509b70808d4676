// The edits that change a tree's shape. Each returns none if it can't be made.
import ./outline { Outline, Row, max_rows }
import ./tree { NodeId, Tree }

// A place among a group's children, which is just before one of them, or else last.
pub data Place { group: NodeId, before: NodeId? = none }

// As many new ids as are asked for. They're higher than any in use, since titles go by which box is
// older. Only a file that was made by hand can leave no room up there, and then gaps are filled.
pub fn free_ids(outline: Outline, count: Size) -> List<NodeId> {
  newest = outline.rows.map(row => row.id).max() else panic("an outline has a root")
  var ids = List<NodeId>(), id = if newest < Int.max_value() - max_rows { newest + 1 } else { 0 }
  while ids.size < count {
    if position(outline.rows, id) is none { ids.push(id) }
    id += 1
  }

  ids
}

// `branch` is a row and the rows inside it, at any depth.
pub fn insert(outline: Outline, branch: [Row], place: Place) -> Outline? {
  rows = outline.rows
  group = try position(rows, place.group)
  if rows.size + branch.size > max_rows or not rows[group].kind.is_group() { return none }
  (depth, end) = (rows[group].depth + 1, branch_end(rows, group))
  var at = end
  if place.before is some(sibling) {
    at = try position(rows, sibling)
    if not (group < at < end and rows[at].depth == depth) { return none }
  }

  indented = branch.map(row => Row { ..row, depth: row.depth - branch[0].depth + depth })
  Outline { rows: rows[..at] + indented + rows[at..] }
}

pub fn remove(outline: Outline, id: NodeId) -> Outline? {
  at = try position(outline.rows, id)
  if at == 0 { return none }
  Outline { rows: outline.rows[..at] + outline.rows[branch_end(outline.rows, at)..] }
}

// A place inside the branch goes when the branch does, so nothing can be moved into itself.
pub fn move(outline: Outline, id: NodeId, place: Place) -> Outline? {
  insert(try remove(outline, id), try branch_of(outline.rows, id), place)
}

// Puts a copy of a branch just after it.
pub fn duplicate(outline: Outline, id: NodeId) -> Outline? {
  branch = try branch_of(outline.rows, id)
  ids = free_ids(outline, branch.size)
  copies = List.filled_by(branch.size, at => Row { ..branch[at], id: ids[at] })
  insert(outline, copies, try beside(outline.tree(), id, 1))
}

// The place that's `offset` gaps on from the one just before this node. So -1 is before its
// previous sibling, 1 is just after it, and 2 is after its next sibling.
pub fn beside(tree: Tree, id: NodeId, offset: Int) -> Place? {
  at = try tree.find(id)
  group = try tree.parent(at)
  siblings = tree.children(group)
  gap = (try siblings.find(at)) + offset
  if not 0 <= gap <= siblings.size { return none }
  Place { group: tree.nodes[group].id, before: siblings.get(gap).map(next => tree.nodes[next].id) }
}

fn position(rows: [Row], id: NodeId) -> Size? { rows.find_where(row => row.id == id) }

fn branch_of(rows: [Row], id: NodeId) -> [Row]? {
  at = try position(rows, id)
  rows[at..branch_end(rows, at)]
}

fn branch_end(rows: [Row], at: Size) -> Size {
  for later in at + 1..rows.size {
    if rows[later].depth <= rows[at].depth { return later }
  }

  rows.size
}
