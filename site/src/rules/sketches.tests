// Short ways for tests to write a tree and a timeline.
import random { Rng }
import ./conditions { Comparison, Condition, FactId, Level, World }
import ./effects { Effect, Verb }
import ./outline { Outline, Row, max_rows }
import ./project { Fact }
import ./rewire { Place }
import ./tree { Cooldown, Kind, NodeId, Tree, max_cooldown }

// Reads a tree such as "? .> ..a>=5 ..Eat:2 .Walk:3". Each word is a row, with a dot for each
// level of depth. "?" is a priority, ">" a sequence and ">!" one that commits, and any of them may
// have a name after it. "Eat:2" takes two ticks, and "Eat:2,b-3,a+1,c=0" has three effects too.
// ">Snack:6" has a cooldown of six ticks. The facts a, b, c and d are the guard's Danger,
// Hunger, Trader here and Night. A row's id is its position.
pub fn outline_of(sketch: Str) -> Outline {
  var rows = List<Row>()
  for word in sketch.words() {
    undotted = word.replace(".", "")
    parts = undotted.split(',').list()
    rows.push(Row {
      id: rows.size,
      depth: word.size - undotted.size,
      name: name_of(parts[0]),
      kind: kind_of(parts[0]),
      effects: parts[1..].map(effect_of),
      cooldown: cooldown_of(parts[0]),
    })
  }

  Outline { rows }
}

pub fn tree_of(sketch: Str) -> Tree { outline_of(sketch).tree() }

fn name_of(word: Str) -> Text {
  if kind_of(word) is :test(_) { return "" }
  word.cut(':').0.replace("?", "").replace(">", "").replace("!", "")
}

fn kind_of(word: Str) -> Kind {
  if word.starts_with("?") { return :priority }
  if word.starts_with(">") { return :sequence(word.starts_with(">!")) }
  if word.cut(':').1 is some(ticks) { return :action(number(ticks), :stand) }
  fact = fact_of(word[0])
  if word[1] == '<' {
    return :test(Condition { fact, comparison: :below, threshold: number(word[2..]) })
  }

  :test(Condition { fact, comparison: :at_least, threshold: number(word[3..]) })
}

fn cooldown_of(word: Str) -> Cooldown? {
  if word.starts_with(">") { Cooldown(number(try word.cut(':').1)) } else { none }
}

fn effect_of(word: Str) -> Effect {
  verb: Verb = match word[1] {
    '+' => :raise
    '-' => :lower
    else => :set
  }

  Effect { fact: fact_of(word[0]), verb, amount: number(word[2..]) }
}

// Facts are numbered from 1, as on the page.
pub fn fact_of(letter: u8) -> FactId { Int(letter - 'a') + 1 }

fn number(text: Str) -> Int { text.to_int() else panic("the sketch has a bad number") }

// Facts enough for any sketch.
pub const gauges =
  List.filled_by(10, at => Fact { id: at + 1, name: "Fact {at + 1}", scale: :gauge })

// Reads tracks such as "0055 1100", with a word for each fact and a digit for each tick.
pub fn worlds_of(tracks: Str) -> List<World> {
  var worlds = List.filled(tracks.cut(' ').0.size, World {})
  for at, track in tracks.words().list() {
    for tick, digit in track.bytes { worlds[tick].levels[gauges[at].id] = Int(digit - '0') }
  }

  worlds
}

// Generated trees use two facts and three levels, so that their tests often overlap.
pub type Few = Int where 0 <= it <= 2
pub type Seed = priority | sequence(Bool) | test(Bool, Comparison, Bool) | action(Few) | wait(Few)

// Each seed's number is how many groups to close before it.
pub fn grown_outline(seeds: [(Seed, Few)]) -> Outline {
  var rows: List<Row> = [Row { id: 0, depth: 0, kind: :priority }]
  for (seed, closes) in seeds[..min(seeds.size, max_rows - 1)] {
    above = rows[rows.size - 1]
    depth = if above.kind.is_group() { above.depth + 1 } else { max(1, above.depth - closes) }
    rows.push(Row { id: rows.size, depth, kind: grown_kind(seed) })
  }

  Outline { rows }
}

fn grown_kind(seed: Seed) -> Kind {
  match seed {
    :priority => :priority
    :sequence(commits) => :sequence(commits)
    :test(is_second, comparison, is_high) => :test(Condition {
      fact: fact_of(if is_second { 'b' } else { 'a' }),
      comparison,
      threshold: if is_high { 2 } else { 1 },
    })
    :action(extra) => :action(1 + extra, :stand)
    :wait(extra) => :wait(1 + extra)
  }
}

pub fn grown_worlds(levels: [(Few, Few)]) -> List<World> {
  levels.map(((first, second)) => {
    var world = World {}
    world.levels[fact_of('a')] = first
    world.levels[fact_of('b')] = second
    world
  })
}

// A tree of up to 40 boxes whose branches compete at several depths, which a grown one's seldom do.
pub fn drawn_outline(edit dice: Rng) -> Outline {
  rows = drawn_group(edit dice, 0, is_priority: true)
  outline_of(rows[..min(rows.size, 40)].join(" "))
}

// Priorities mostly hold sequences, which mostly open with a test and may hold priorities again.
fn drawn_group(edit dice: Rng, depth: Size, is_priority: Bool) -> List<Text> {
  var inside = List<Text>()
  for place in 0..dice.between(2, if is_priority { 4 } else { 3 }) {
    if dice.chance(if place == 0 and not is_priority { 0.85 } else { 0.1 }) {
      fact = ["a", "b", "c"][dice.below(3)]
      inside.push("{fact}{["<1", "<2", ">=1", ">=2"][dice.below(4)]}")
    } else if depth < 4 and dice.chance(if is_priority { 0.85 } else { 0.3 }) {
      is_inner_priority = dice.chance(if is_priority { 0.2 } else { 0.8 })
      inside += drawn_group(edit dice, depth + 1, is_inner_priority)
    } else {
      inside.push("Act:{1 + dice.below(3)}")
    }
  }

  sign: Text = if is_priority { "?" } else if dice.chance(0.3) { ">!" } else { ">" }
  [sign] + inside.map(row => ".{row}")
}

// Gives about half of the sequences a cooldown, which is mostly short enough to end.
pub fn with_cooldowns(edit dice: Rng, outline: Outline) -> Outline {
  var rows = copy outline.rows
  for edit row in rows {
    if row.kind is :sequence(_) and dice.chance(0.5) {
      most = if dice.chance(0.2) { max_cooldown } else { 4 }
      row.cooldown = Cooldown(dice.between(1, most))
    }
  }

  Outline { rows }
}

// The facts a, b and c, each of which tends to stay at a level for a few ticks.
pub fn drawn_worlds(edit dice: Rng, length: Size) -> List<World> {
  var worlds = List<World>(), world = World {}
  for now in 0..length {
    for fact in gauges[..3] {
      if now == 0 or dice.chance(0.4) { world.levels[fact.id] = dice.below(3) }
    }

    worlds.push(world)
  }

  worlds
}

// Puts neighboring branches into a new group, in the same order.
pub fn grouped(outline: Outline, members: [NodeId], group: NodeId, kind: Kind) -> Outline? {
  place = try rewire.beside(outline.tree(), members[0], 0)
  var changed = try rewire.insert(outline, [Row { id: group, depth: 0, kind }], place)
  for member in members { changed = try rewire.move(changed, member, Place { group }) }

  changed
}

// Every run of neighboring children, in every priority.
pub fn neighbors(tree: Tree) -> List<List<NodeId>> {
  var found = List<List<NodeId>>()
  for group, node in tree.nodes {
    if node.kind != :priority { continue }
    ids = tree.children(group).map(child => tree.nodes[child].id)
    for from in 0..ids.size {
      for to in from + 1..=ids.size { found.push(ids[from..to]) }
    }
  }

  found
}
