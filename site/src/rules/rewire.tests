import ./sketches { Few, Seed, grown_outline, outline_of }
import ./tree { Kind }

const sample = outline_of("? .> ..Eat:1 ..Nap:1 .Walk:1")

fn sketch(edited: Outline?) -> Text {
  outline = edited else return "refused"
  outline.rows.map(row => ".".repeat(row.depth) + sign_of(row.kind) + row.name).join(" ")
}

table sign_of(kind: Kind) -> Str {
  :priority    => "?"
  :sequence(_) => ">"
  else         => ""
}

test "a branch moves with all that it holds" {
  expect sketch(move(sample, 1, Place { group: 0 })) == "? .Walk .> ..Eat ..Nap"
  expect sketch(move(sample, 4, Place { group: 1, before: 3 })) == "? .> ..Eat ..Walk ..Nap"
  expect sketch(move(sample, 3, Place { group: 0, before: 1 })) == "? .Nap .> ..Eat .Walk"
}

test "a move that makes no sense is refused" {
  expect move(sample, 1, Place { group: 1 }) is none
  expect move(sample, 0, Place { group: 1 }) is none
  expect move(sample, 2, Place { group: 4 }) is none
  expect move(sample, 4, Place { group: 0, before: 3 }) is none
}

test "a branch is removed or copied whole, and the root is neither" {
  expect sketch(remove(sample, 1)) == "? .Walk"
  expect sketch(duplicate(sample, 1)) == "? .> ..Eat ..Nap .> ..Eat ..Nap .Walk"
  expect remove(sample, 0) is none and duplicate(sample, 0) is none
}

test "there's no place before the first gap or after the last" {
  expect beside(sample.tree(), 2, -1) is none and beside(sample.tree(), 3, 2) is none
  expect beside(sample.tree(), 2, 2) == Place { group: 1 }
  expect beside(sample.tree(), 3, -1) == Place { group: 1, before: 2 }
}

test "a full tree takes no more boxes" {
  expect duplicate(outline_of("?" + " .Nap:1".repeat(78)), 1) is not none
  expect duplicate(outline_of("?" + " .Nap:1".repeat(79)), 1) is none
}

test "a new id is higher than the rest, unless a file has used up the highest" {
  expect free_ids(remove(sample, 1) else panic("it isn't the root"), 2) == [5, 6]
  var edited = copy sample
  edited.rows[2].id = Int.max_value()
  expect free_ids(edited, 2) == [2, 5]
}

// Each node's id with its parent's, in order, leaving out one branch.
fn links_outside(tree: Tree, id: NodeId) -> List<(NodeId, NodeId?)> {
  branch = tree.find(id) else panic("the node is in the tree")
  links(tree).filter(link => not tree.is_within(tree.find(link.0) else 0, branch))
}

fn links(tree: Tree) -> List<(NodeId, NodeId?)> {
  tree.nodes.map(node => (node.id, node.parent.map(at => tree.nodes[at].id)))
}

test "a move changes one wire, and keeps the rest in order" (
  seeds: List<(Seed, Few)>,
  from: u8,
  to: u8,
) {
  outline = grown_outline(seeds)
  before = outline.tree()
  (id, group) = (Int(from) % before.count(), Int(to) % before.count())
  moved = move(outline, id, Place { group })
  expect (moved is none) == (before.is_within(group, id) or not before.kind(group).is_group())
  after = (moved else return).tree()
  expect links(after).sorted_by(link => link.0)
    == links(before).map(link => if link.0 == id { (id, some(group)) } else { link })
  expect links_outside(after, id) == links_outside(before, id)
}
