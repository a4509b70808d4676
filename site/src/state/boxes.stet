// The selected box, and the ways to add, move and change boxes.
import widgets/toasts
import ../rules/effects { Effects }
import ../rules/outline { Outline, Row, max_rows }
import ../rules/repairs { Repair }
import ../rules/rewire { Place }
import ../rules/tree { Cooldown, Kind, NodeId, Sort, name_from }
import ./workshop

var selected_id: NodeId? = none

// The selected box's position, for as long as the tree has it.
pub live selected = workshop.tree.nodes.find_where(node => node.id == @selected_id)

pub fn select(id: NodeId?) { @selected_id = id }

// A new box goes inside the selected group, or after any other selected box.
pub fn add(sort: Sort) {
  node = workshop.tree.nodes[@selected else 0]
  after = if node.kind.is_group() { none } else { rewire.beside(workshop.tree, node.id, 1) }
  add_at(sort, after else Place { group: node.id })
}

pub fn add_at(sort: Sort, place: Place) {
  id = rewire.free_ids(workshop.project.outline, 1)[0]
  grow(rewire.insert(workshop.project.outline, [Row { id, depth: 0, kind: new_kind(sort) }], place))
}

// Returns the copy, if one was made.
pub fn duplicate(id: NodeId) -> ignorable NodeId? {
  is_root = workshop.tree.find(id) == 0
  if is_root { none } else { grow(rewire.duplicate(workshop.project.outline, id)) }
}

pub fn move(id: NodeId, place: Place) {
  set_outline(rewire.move(workshop.project.outline, id, place) else return)
}

// Where a box is now, which is before its next sibling, or else last.
pub fn place_of(id: NodeId) -> Place? { rewire.beside(workshop.tree, id, 1) }

// Where a box would go if it swapped with its previous sibling, or with its next.
pub fn earlier_place(id: NodeId) -> Place? { rewire.beside(workshop.tree, id, -1) }
pub fn later_place(id: NodeId) -> Place? { rewire.beside(workshop.tree, id, 2) }

pub fn move_earlier(id: NodeId) { move(id, earlier_place(id) else return) }
pub fn move_later(id: NodeId) { move(id, later_place(id) else return) }

pub fn remove(id: NodeId) {
  set_outline(rewire.remove(workshop.project.outline, id) else return)
}

pub fn apply(repair: Repair) { set_outline(repair.applied_to(workshop.project.outline)) }

pub fn rename(id: NodeId, typed: Str) {
  at = workshop.tree.find(id) else return
  workshop.change(it => it.outline.rows[at].name = name_from(typed), gesture: "rename box {id}")
}

// Only a sequence keeps its cooldown.
pub fn set_kind(id: NodeId, kind: Kind, gesture: Text? = none) {
  at = workshop.tree.find(id) else return
  row = workshop.project.outline.rows[at]
  changed = Row { ..row, kind, cooldown: if kind is :sequence(_) { row.cooldown } else { none } }
  workshop.change(it => it.outline.rows[at] = changed, gesture: gesture)
}

pub fn set_cooldown(id: NodeId, cooldown: Cooldown?) {
  at = workshop.tree.find(id) else return
  workshop.change(it => it.outline.rows[at].cooldown = cooldown)
}

pub fn set_effects(id: NodeId, changed: Effects) {
  at = workshop.tree.find(id) else return
  workshop.change(it => it.outline.rows[at].effects = changed)
}

pub fn new_kind(sort: Sort) -> Kind {
  match sort {
    :priority => :priority
    :sequence => :sequence(false)
    :test => :test(workshop.project.facts[0].usual_test())
    :action => :action(3, :stand)
    :wait => :wait(2)
  }
}

// Takes an outline that has a new branch, and selects and returns that, unless the edit is refused.
fn grow(grown: Outline?) -> ignorable NodeId? {
  outline = grown else {
    toasts.show("A tree can hold up to {max_rows} boxes.")
    return none
  }

  id = rewire.free_ids(workshop.project.outline, 1)[0]
  set_outline(outline)
  if workshop.project.outline != outline { return none }
  select(id)
  id
}

fn set_outline(outline: Outline) { workshop.change(it => it.outline = outline) }
