// A behavior tree, in the form that's run, analyzed and drawn. The page calls a node a box.
import ./conditions { Condition }
import ./effects { Effects }

pub const max_ticks = 12
pub const max_cooldown = 40
pub const max_name_length = 24

pub type NodeId = Int
pub type Ticks = Int where 1 <= it <= max_ticks
pub type Cooldown = Int where 1 <= it <= max_cooldown
pub type Name = Text where it.char_count() <= max_name_length

// As much of the text as fits in a name.
pub fn name_from(typed: Str) -> Name {
  var name = ""
  for char in typed.chars {
    if name.char_count() < max_name_length { name.push_char(char) }
  }

  name
}

// How the creature acts an action out in the village. It makes no difference to the run.
pub table Pose | label: Str {
  stand        | "Standing"
  patrol       | "Patrolling"
  fight        | "Fighting"
  flee         | "Running away"
  ring         | "Ringing the bell"
  snack        | "Snacking"
  walk         | "Walking to the inn"
  dine         | "Dining at the inn"
  talk         | "Talking"
  sleep        | "Sleeping"
}

// A sequence that `commits` doesn't check its earlier tests again once it's under way.
pub type Kind =
  | priority
  | sequence(commits: Bool)
  | test(Condition)
  | action(ticks: Ticks, pose: Pose)
  | wait(ticks: Ticks)

// A kind without its settings.
pub table Sort | label: Str | purpose: Literal {
  priority     | "Priority" | "Tries its children from the top on every tick, and takes the first that doesn't fail."
  sequence     | "Sequence" | "Runs its children from left to right, and stops at the first that fails."
  test         | "Test"     | "Checks a fact, and passes or fails at once."
  action       | "Action"   | "Keeps the creature busy for some ticks. It can be interrupted, but it can't fail."
  wait         | "Wait"     | "Lets some ticks go by. It can be interrupted, but it can't fail."
}

pub fn Kind.sort(self) -> Sort {
  match self {
    :priority => :priority
    :sequence(_) => :sequence
    :test(_) => :test
    :action(_, _) => :action
    :wait(_) => :wait
  }
}

pub fn Kind.is_group(self) -> Bool { self is :priority | :sequence(_) }

// A wait occupies the creature just as an action does, so the rules count it as one.
pub fn Kind.takes_time(self) -> Bool { self is :action(_, _) | :wait(_) }

pub fn Kind.condition(self) -> Condition? {
  if self is :test(condition) { condition } else { none }
}

// `parent` is a position in the tree. An id stays the same when the node is moved.
pub data Node {
  id: NodeId,
  name: Name,
  kind: Kind,
  effects: Effects,
  cooldown: Cooldown?,
  parent: Size?,
} where cooldown is none or kind is :sequence(_)

// The root is first, every other node comes after the group that holds it, and a group's children
// are tried in the order in which they're listed.
pub type Tree { pub readonly nodes: List<Node> }
  claim is_wired(@nodes)

pub spec fn is_wired(nodes: [Node]) -> Bool {
  nodes.size > 0 and every at, node in nodes {
    if node.parent is some(parent) {
      parent < at and nodes[parent].kind.is_group()
    } else {
      at == 0
    }
  }
}

pub fn Tree.new(take nodes: List<Node>) -> Tree {
  proved require is_wired(nodes)

  Tree { nodes }
}

pub fn Tree.count(self) -> Size { @nodes.size }
pub fn Tree.kind(self, at: Size) -> Kind { @nodes[at].kind }
pub fn Tree.parent(self, at: Size) -> Size? { @nodes[at].parent }

pub fn Tree.find(self, id: NodeId) -> Size? {
  claim if result is some(at) { at < @count() and @nodes[at].id == id }
  claim if result is none {
    every node in @nodes { node.id != id }
  }

  @nodes.find_where(node => node.id == id)
}

pub fn Tree.children(self, group: Size) -> List<Size> {
  // The board draws these, so they're just the ones that are run, in the order that they're tried.
  claim every child in result { child < @count() and @parent(child) == group }
  claim every at in 0..@count() { @parent(at) != group or result.has(at) }
  claim every place in 1..result.size { result[place - 1] < result[place] }

  var found = List<Size>()
  for at, node in @nodes {
    if node.parent == group { found.push(at) }
  }

  found
}

// Whether `at` is `top`, or is anywhere inside it.
pub fn Tree.is_within(self, at: Size, top: Size) -> Bool {
  claim result == @encloses(top, at)

  at == top or (@parent(at) is some(parent) and @is_within(parent, top))
}

// The innermost node that holds both.
pub fn Tree.common_ancestor(self, first: Size, second: Size) -> Size {
  claim @is_innermost_around(result, first, second)

  if @is_within(second, first) { return first }
  @common_ancestor(@parent(first) else panic("the root holds every node"), second)
}

// The child of `group` that `at` is in.
pub fn Tree.child_around(self, group: Size, at: Size) -> Size {
  claim result < @count() and @parent(result) == group and @encloses(result, at)

  parent = @parent(at) else panic("the node is inside the group")
  if parent == group { at } else { @child_around(group, parent) }
}

// Whether the wires lead up from `at` to `top`.
pub spec fn Tree.encloses(self, top: Size, at: Size) -> Bool {
  claim not result or top == at or (top < at < @count() and @kind(top).is_group())
  decreases at

  at == top or (at < @count() and @parent(at) is some(parent) and @encloses(top, parent))
}

pub spec fn Tree.is_innermost_around(self, group: Size, first: Size, second: Size) -> Bool {
  @encloses(group, first) and @encloses(group, second) and every later in group + 1..@count() {
    not (@encloses(later, first) and @encloses(later, second))
  }
}

// Whether `rival` comes before `at` in the same priority.
pub spec fn Tree.is_above(self, rival: Size, at: Size) -> Bool {
  rival < at < @count()
    and @parent(at) is some(group)
    and @parent(rival) == group
    and @kind(group) == :priority
}

pub proof fn nests(tree: Tree, outer: Size, middle: Size, inner: Size) {
  require tree.encloses(outer, middle) and tree.encloses(middle, inner)
  claim tree.encloses(outer, inner)
  decreases inner

  if inner != middle and tree.parent(inner) is some(parent) { nests(tree, outer, middle, parent) }
}

// Of two nodes that hold a third, the earlier holds the later.
pub proof fn holders_nest(tree: Tree, outer: Size, middle: Size, inner: Size) {
  require outer <= middle and tree.encloses(outer, inner) and tree.encloses(middle, inner)
  claim tree.encloses(outer, middle)
  decreases inner

  if inner != middle and tree.parent(inner) is some(parent) {
    holders_nest(tree, outer, middle, parent)
  }
}

pub proof fn siblings_share_nothing(tree: Tree, first: Size, second: Size, at: Size) {
  require first < second < tree.count() and tree.parent(first) == tree.parent(second)
  claim not (tree.encloses(first, at) and tree.encloses(second, at))
  decreases at

  if at < tree.count() and tree.parent(at) is some(parent) {
    siblings_share_nothing(tree, first, second, parent)
  }
}
