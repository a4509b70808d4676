// A behavior tree as it's saved and edited: a list of indented rows. A branch is then a run of
// rows, and no edit or damaged file can wire a box into a loop.
import ./effects { Effects }
import ./tree { Cooldown, Kind, Name, Node, NodeId, Tree }

// More boxes than this wouldn't be readable on one screen.
pub const max_rows = 80

pub data Row {
  id: NodeId,
  depth: Int,
  name: Name = "",
  kind: Kind,
  effects: Effects = [],
  cooldown: Cooldown? = none,
} where (effects.is_empty() or kind.takes_time()) and (cooldown is none or kind is :sequence(_))

pub data Outline { rows: List<Row> } where is_well_formed(rows)

pub fn is_well_formed(rows: [Row]) -> Bool {
  if not 1 <= rows.size <= max_rows { return false }
  if rows[0].depth != 0 or not rows[0].kind.is_group() { return false }
  for at in 1..rows.size {
    if not can_follow(rows[at - 1], rows[at]) { return false }
  }

  Set.of(rows.map(row => row.id)).size == rows.size
}

fn can_follow(above: Row, row: Row) -> Bool {
  if row.depth < 1 { return false }
  row.depth <= above.depth or (above.kind.is_group() and row.depth - 1 == above.depth)
}

pub fn Outline.tree(self) -> Tree {
  claim is_tree_of(@rows, result)

  var nodes = List<Node>()
  for at, row in @rows {
    nodes.push(Node {
      id: row.id,
      name: row.name,
      kind: row.kind,
      effects: row.effects,
      cooldown: row.cooldown,
      parent: @parent(at),
    })
  }

  Tree(nodes)
}

fn Outline.parent(self, at: Size) -> Size? {
  require at < @rows.size
  claim if result is some(parent) { parent < at and @rows[parent].kind.is_group() } else { at == 0 }
  claim is_wired_to(@rows, at, result)

  @rows[..at].find_last_where(above => above.depth < @rows[at].depth)
}

// The tree has just the member's boxes, in their order, with their settings and their wires.
pub spec fn is_tree_of(rows: [Row], tree: Tree) -> Bool {
  tree.count() == rows.size and every at, node in tree.nodes {
    node.id == rows[at].id
      and node.name == rows[at].name
      and node.kind == rows[at].kind
      and node.effects == rows[at].effects
      and node.cooldown == rows[at].cooldown
      and is_wired_to(rows, at, node.parent)
  }
}

// A row is indented one step under its parent, and nothing in between has left that group.
spec fn is_wired_to(rows: [Row], at: Size, parent: Size?) -> Bool {
  require at < rows.size

  group = parent else return rows[at].depth == 0
  group < at
    and rows[at].depth == rows[group].depth + 1
    and every between in group + 1..at { rows[between].depth > rows[group].depth }
}
