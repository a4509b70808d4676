import random
import ./sketches {
  Few, Seed, drawn_outline, drawn_worlds, gauges, grown_outline, grown_worlds, tree_of,
  with_cooldowns, worlds_of,
}
import ./status { Status }

// The first letter of each tick's action, or a dash where there's none.
fn actions(sketch: Str, tracks: Str) -> Text {
  tree = tree_of(sketch)
  ticks = play(tree, gauges, worlds_of(tracks)).ticks
  ticks
    .map(tick => if tick.action is some(at) { "{tree.nodes[at].name[..1]}" } else { "-" })
    .join("")
}

test "a sequence runs its actions in order, and starts over with no tick lost" {
  expect actions("> .Walk:2 .Eat:1", "0000000") == "WWEWWEW"
}

test "a higher priority interrupts, and the interrupted sequence begins again" {
  expect actions("? .> ..a>=1 ..Fight:1 .> ..Walk:1 ..Eat:3", "0010000") == "WEFWEEE"
}

test "a sequence keeps checking its tests, unless it commits" {
  expect actions("? .> ..a>=1 ..Eat:3 .Walk:1", "10000") == "EWWWW"
  expect actions("? .>! ..a>=1 ..Eat:3 .Walk:1", "10000") == "EEEWW"
}

test "a sequence that commits still gives way to a higher priority" {
  expect actions("? .> ..a>=1 ..Fight:1 .>! ..Eat:3", "0100") == "EFEE"
}

test "a test in the middle of a sequence stops it" {
  expect actions("> .Walk:1 .a>=1 .Eat:1", "00011") == "W-WEW"
}

test "a step that ends with a test isn't repeated" {
  expect actions("> .> ..Walk:2 ..a<1 .Eat:3", "0000000") == "WWEEEWW"
  expect actions("> .? ..> ...Knock:1 ...a>=1 ..a<1 .Eat:3", "00000") == "KEEEK"
}

test "a sequence that goes back to a group that took no time takes the later steps afresh" {
  expect actions("> .? ..a<1 ..Hide:1 .Walk:1 .Eat:3", "0010000") == "WEHWEEE"
}

test "an interrupted action is stopped before the next one starts" {
  log = play(tree_of("? .> ..a>=1 ..Fight:1 .Walk:3"), gauges, worlds_of("01")).log
  expect log.map(event => (event.tick, event.action, event.change))
    == [(0, 4, :started), (1, 4, :stopped), (1, 3, :started), (1, 3, :finished)]
}

test "an action is stopped even if nothing takes its place" {
  log = play(tree_of("> .a>=1 .Eat:3"), gauges, worlds_of("10")).log
  expect log.map(event => (event.tick, event.change)) == [(0, :started), (1, :stopped)]
}

// The usual recursive interpreter, which shares no code with the real one. An action's memory is
// its ticks so far, and a sequence remembers the children that it needn't ask again.
// `lights` has how each node that the tick came to fared. `has_acted` has the nodes that are under
// way and have run an action since they began, and `cooldown_left` has the ticks left of each
// cooldown.
type Memory {
  progress: Map<Size, Int> = Map(),
  done: Set<Size> = Set(),
  lights: Map<Size, Status> = Map(),
  has_acted: Set<Size> = Set(),
  cooldown_left: Map<Size, Int> = Map(),
}

type Answer = no | yes | more(Size) | last(Size)

fn ask(tree: Tree, at: Size, world: World, before: Memory, edit after: Memory) -> Answer {
  answer = if before.cooldown_left.has(at) {
    Answer.no
  } else {
    answer_of(tree, at, world, before, edit after)
  }

  if answer is :more(_) { after.has_acted.add(at) }
  starts_cooling = answer is :last(_) or (answer == :yes and before.has_acted.has(at))
  if starts_cooling and tree.nodes[at].cooldown is some(length) { after.cooldown_left[at] = length }
  after.lights[at] = match answer {
    :no => :failed
    :yes => if before.lights.get(at) == :running { :concluded } else { :passed }
    :more(_) => :running
    :last(_) => :finished
  }

  answer
}

fn answer_of(tree: Tree, at: Size, world: World, before: Memory, edit after: Memory) -> Answer {
  match tree.kind(at) {
    :test(condition) => if condition.holds(world) { :yes } else { :no }
    :action(ticks, _) | :wait(ticks) => {
      progress = (before.progress.get(at) else 0) + 1
      if progress == ticks { return :last(at) }
      after.progress[at] = progress
      :more(at)
    }
    :priority => {
      for child in tree.children(at) {
        answer = ask(tree, child, world, before, edit after)
        if answer != :no { return answer }
      }

      :no
    }
    :sequence(commits) => {
      var done = List<Size>()
      for child in tree.children(at) {
        was_done = before.done.has(child)
        was_running = before.lights.get(child) == :running
        if was_done { after.lights[child] = :remembered }
        match if was_done { Answer.yes } else { ask(tree, child, world, before, edit after) } {
          :no => return :no
          :yes => if was_done or was_running or commits { done.push(child) }
          :last(action) if tree.children(at).last() == child => return :last(action)
          :last(action) => return carry_on(action, done + [child], edit after)
          :more(action) => return carry_on(action, done, edit after)
        }
      }

      :yes
    }
  }
}

fn carry_on(action: Size, done: [Size], edit after: Memory) -> Answer {
  for child in done { after.done.add(child) }
  :more(action)
}

fn expect_the_interpreter_agrees(tree: Tree, worlds: [World]) {
  var memory = Memory {}
  for now, tick in play(tree, gauges, worlds).ticks {
    before = replace(edit memory, Memory {})
    for at, left in before.cooldown_left {
      if left > 1 { memory.cooldown_left[at] = left - 1 }
    }

    action: Size? = match ask(tree, 0, worlds[now], before, edit memory) {
      :no | :yes => none
      :more(at) | :last(at) => at
    }

    expect tick.action == action
    expect tick.statuses == List.filled_by(tree.count(), at => memory.lights.get(at) else :skipped)
    if action is some(at) { expect tick.progress == (before.progress.get(at) else 0) + 1 }
    for at, node in tree.nodes {
      expect tick.cooling[at] == match (node.cooldown, before.cooldown_left.get(at)) {
        (some(length), some(left)) => length - left + 1
        else => 0
      }
    }
  }
}

test "a run matches the recursive interpreter" (
  seeds: List<(Seed, Few)>,
  levels: List<(Few, Few)>,
) {
  expect_the_interpreter_agrees(grown_outline(seeds).tree(), grown_worlds(levels))
}

test "a whole day of a deep tree matches the recursive interpreter" (seed: u32) {
  var dice = random.new(seed)
  expect_the_interpreter_agrees(drawn_outline(edit dice).tree(), drawn_worlds(edit dice, 40))
}

test "a tree with cooldowns matches the recursive interpreter" (
  seeds: List<(Seed, Few)>,
  seed: u32,
) {
  var dice = random.new(seed)
  for outline in [grown_outline(seeds), drawn_outline(edit dice)] {
    tree = with_cooldowns(edit dice, outline).tree()
    expect_the_interpreter_agrees(tree, drawn_worlds(edit dice, 40))
  }
}

test "a cooldown of any length lasts just that many ticks" {
  length = each(1..=40)
  expect actions(">Meal:{length} .Eat:2", "0".repeat(length + 5)) == "EE{"-".repeat(length)}EE-"
}

test "a sequence that fails, or passes on tests alone, starts no cooldown" {
  expect actions("? .>Meal:3 ..Eat:1 ..a>=1 .Walk:1", "0001000000") == "EWE-WWWEWE"
  expect actions("? .>Meal:3 ..? ...a<1 ...Eat:1 .Walk:1", "0011111") == "--EWWWE"
}

test "an action that's cut short counts, if its sequence still succeeds" {
  expect actions("? .>Meal:3 ..? ...a>=1 ...Eat:5 .Walk:1", "0010000") == "EE-WWWE"
}

test "a step that's done cools down without failing its sequence, until it's tried again" {
  expect actions("? .> ..>Meal:4 ...Eat:1 ..Nap:2 .Walk:1", "00000000") == "ENNWWENN"
}

test "an action of any length starts over, wherever it's interrupted" {
  length = each(2..=12)
  for done in 1..length {
    tracks = "0".repeat(done) + "1" + "0".repeat(length + 1)
    expect actions("? .> ..a>=1 ..Fight:1 .> ..Walk:{length} ..Eat:1", tracks)
      == "W".repeat(done) + "F" + "W".repeat(length) + "E"
  }
}

test "a sequence that's under way only goes back to a step that took no time" (seed: u32) {
  var dice = random.new(seed)
  for _ in 0..20 {
    tree = drawn_outline(edit dice).tree()
    ticks = play(tree, gauges, drawn_worlds(edit dice, 40)).ticks
    for sequence, node in tree.nodes {
      if node.kind is not :sequence(_) { continue }

      // The steps that have used a tick, up to the one that the sequence has got to.
      var taken = List<Size>()
      for tick in ticks {
        if tree.children(sequence).first_where(it => tick.statuses[it].is_busy()) is some(step) {
          expect step == taken.last() or not taken.has(step)
          taken = taken.filter(earlier => earlier < step) + [step]
        }

        if tick.statuses[sequence] != :running { taken.clear() }
      }
    }
  }
}
