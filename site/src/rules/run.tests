import ./sketches { Few, Seed, grown_outline, grown_worlds, tree_of, worlds_of }

// The first letter of each tick's action, or a dash where there's none.
fn actions(sketch: Str, tracks: Str) -> Text {
  tree = tree_of(sketch)
  ticks = play(tree, worlds_of(tracks)).ticks
  ticks
    .map(tick => if tick.action is some(at) { "{tree.nodes[at].name[..1]}" } else { "-" })
    .join("")
}

test "a sequence runs its actions in order, and starts over with no tick lost" {
  expect actions("> .Walk:2 .Eat:1", "0000000") == "WWEWWEW"
}

test "a higher priority interrupts, and the interrupted sequence begins again" {
  expect actions("? .> ..a>=1 ..Fight:1 .> ..Walk:1 ..Eat:3", "0010000") == "WEFWEEE"
}

test "a sequence keeps checking its tests, unless it commits" {
  expect actions("? .> ..a>=1 ..Eat:3 .Walk:1", "10000") == "EWWWW"
  expect actions("? .>! ..a>=1 ..Eat:3 .Walk:1", "10000") == "EEEWW"
}

test "a sequence that commits still gives way to a higher priority" {
  expect actions("? .> ..a>=1 ..Fight:1 .>! ..Eat:3", "0100") == "EFEE"
}

test "a test in the middle of a sequence stops it" {
  expect actions("> .Walk:1 .a>=1 .Eat:1", "00011") == "W-WEW"
}

test "an interrupted action is stopped before the next one starts" {
  log = play(tree_of("? .> ..a>=1 ..Fight:1 .Walk:3"), worlds_of("01")).log
  expect log.map(event => (event.tick, event.action, event.change))
    == [(0, 4, :started), (1, 4, :stopped), (1, 3, :started), (1, 3, :finished)]
}

test "an action is stopped even if nothing takes its place" {
  log = play(tree_of("> .a>=1 .Eat:3"), worlds_of("10")).log
  expect log.map(event => (event.tick, event.change)) == [(0, :started), (1, :stopped)]
}

// The usual recursive interpreter, which shares no code with the real one. An action's memory is
// its ticks so far, and a sequence remembers the children that it needn't ask again.
type Memory { progress: Map<Size, Int> = Map(), done: Set<Size> = Set() }
type Answer = no | yes | more(Size) | last(Size)

fn ask(tree: Tree, at: Size, world: World, before: Memory, edit after: Memory) -> Answer {
  match tree.kind(at) {
    :test(condition) => if condition.holds(world) { :yes } else { :no }
    :action(ticks, _) | :wait(ticks) => {
      progress = (before.progress.get(at) else 0) + 1
      if progress == ticks { return :last(at) }
      after.progress[at] = progress
      :more(at)
    }
    :priority => {
      for child in tree.children(at) {
        answer = ask(tree, child, world, before, edit after)
        if answer != :no { return answer }
      }

      :no
    }
    :sequence(commits) => {
      var done = List<Size>()
      for child in tree.children(at) {
        was_done = before.done.has(child)
        match if was_done { Answer.yes } else { ask(tree, child, world, before, edit after) } {
          :no => return :no
          :yes => if was_done or commits { done.push(child) }
          :last(action) if tree.children(at).last() == child => return :last(action)
          :last(action) => return carry_on(action, done + [child], edit after)
          :more(action) => return carry_on(action, done, edit after)
        }
      }

      :yes
    }
  }
}

fn carry_on(action: Size, done: [Size], edit after: Memory) -> Answer {
  for child in done { after.done.add(child) }
  :more(action)
}

test "a run matches the recursive interpreter" (
  seeds: List<(Seed, Few)>,
  levels: List<(Few, Few)>,
) {
  tree = grown_outline(seeds).tree()
  worlds = grown_worlds(levels)
  var memory = Memory {}
  for now, tick in play(tree, worlds).ticks {
    before = replace(edit memory, Memory {})
    expected: (Status, Size?) = match ask(tree, 0, worlds[now], before, edit memory) {
      :no => (:failed, none)
      :yes => (:passed, none)
      :more(action) => (:running, action)
      :last(action) => (:finished, action)
    }

    expect (tick.statuses[0], tick.action) == expected
  }
}
