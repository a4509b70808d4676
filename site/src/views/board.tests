import test_tabs { BrowserTab, css, open_blank_tab, open_tab, wait }
import ../rules/guards { guard_of }
import ../testing/acting { go_to_tick }
import ../testing/opening { open_file }
import ../testing/reading { box, sequences, titles }

with test_tabs

test "the guard's tree is drawn in order, with its priorities numbered" {
  tab = open_tab("/")
  expect tab.texts(css(".box .title"))[..6]
    == ["Village guard", "Defend", "Danger ≥ 6?", "Fight the wolf", "Ring the bell", "Snack"]
  expect tab.count(css(".box")) == 21 and tab.count(css(".tray")) == 6
  expect tab.texts(css(".wire text")).sorted() == ["1", "2", "3", "4", "5", "6"]
}

test "a failed box says so in a word, and only one that succeeded has a round mark" {
  tab = open_tab("/")
  go_to_tick(tab, 7)
  expect tab.texts(css(".box:has(.failure) .title"))[..3] == ["Defend", "Danger ≥ 6?", "Snack"]
  expect tab.texts(css(".failure")) == List.filled(8, Text("failed"))
  expect tab.count(css(".box.failed")) == 8
    and tab.texts(css(".box:has(.mark) .title")) == ["Patrol"]
}

test "a box shows its effects, and has room for them" {
  var guard = guard_of("? .Work:3,b+2,a-10,c=0 .Nap:1,b=7", [])
  for at, fact in copy guard.facts {
    if fact.name == "Trader here" { guard.facts[at].name = "Wandering woolmongers" }
  }

  tab = open_file(guard)
  expect tab.texts(css(".note"))
    == ["Hunger +2", "Danger −10", "Wandering woolmongers → no", "Hunger → 7"]
  expect tab.attribute(css("#box-2"), "aria-label") == "Nap, action, skipped, Hunger → 7"
  wait(1s)
  (note, face) =
    (tab.bounding_box(css(".note", showing: "woolmongers")), tab.bounding_box(css("#box-1 .face")))
  expect note.x + note.width < face.x + face.width and note.y + note.height < face.y + face.height
}

// Picks something up, and holds it at a point that's measured from a box's top left corner.
fn carry(tab: BrowserTab, piece: Str, near: Str, x: F64, y: F64) {
  goal = tab.bounding_box(box(near))
  tab.point_at(piece, 20.0, 14.0)
  tab.pointer_down()
  for nudge in [1.0, 0.0] { tab.point_at(css("body"), goal.x + x + nudge, goal.y + y) }
}

test "a branch that's dropped above another outranks it" {
  tab = open_tab("/")
  carry(tab, box("Bedtime"), "Snack", 50.0, -5.0)
  expect tab.count(css(".socket.aimed")) == 1 and tab.texts(css(".held")) == ["Bedtime"]
  tab.pointer_up()
  expect sequences(tab) == ["Defend", "Bedtime", "Snack", "Supper", "Welcome", "Rounds"]
}

test "a box is dropped where it's aimed when the board is zoomed in" {
  tab = open_tab("/")
  tab.click("Zoom in")
  wait(1s)
  carry(tab, box("Go to the inn"), "Eat an apple", -12.0, 40.0)
  tab.pointer_up()
  expect titles(tab)[5..9] == ["Snack", "Hunger ≥ 4?", "Go to the inn", "Eat an apple"]
}

test "a new box is dragged from the toolbox into a sequence" {
  tab = open_tab("/")
  carry(tab, "Add wait", "Ring the bell", -6.0, 20.0)
  tab.pointer_up()
  expect titles(tab)[3..6] == ["Fight the wolf", "Wait 2", "Ring the bell"]
    and titles(tab).size == 22
}

test "a drag that's canceled, misses or ends on its own branch changes nothing" {
  tab = open_tab("/")
  carry(tab, box("Bedtime"), "Snack", 50.0, -5.0)
  tab.press("escape")
  tab.pointer_up()
  carry(tab, box("Snack"), "Sleep", 260.0, 0.0)
  tab.pointer_up()
  carry(tab, box("Snack"), "Eat an apple", 20.0, 20.0)
  tab.pointer_up()
  expect tab.is_disabled("Undo") and tab.count(css(".held")) == 0
}

test "a finger selects a box" {
  tab = open_blank_tab()
  tab.add_touch_screen()
  tab.visit("/")
  tab.tap(box("Snack"))
  expect tab.value("Name") == "Snack"
}

test "Show finds its box on a board that's zoomed in" {
  tab = open_tab("/")
  for _ in 0..2 { tab.click("Zoom in") }
  wait(1s)
  tab.click("Show Bedtime")
  expect comes_into_view(tab, box("Bedtime"))
}

test "every box that Show or Tab goes to comes into view, at any zoom" {
  set_time_limit(2m)
  tab = open_tab("/")
  for _ in 0..each(1, 2, 3) { tab.click("Zoom in") }
  wait(1s)
  for card in 1..=4 {
    tab.click(css(".finding:nth-child({card}) button:first-child"))
    expect comes_into_view(tab, css(".box[aria-pressed=true]"))
  }

  tab.focus(box("Village guard"))
  for _ in 1..titles(tab).size {
    tab.press("tab")
    expect comes_into_view(tab, css(".box:focus"))
  }
}

test "a copy that takes the focus comes into view on a board that's zoomed in" {
  tab = open_tab("/")
  for _ in 0..3 { tab.click("Zoom in") }
  wait(1s)
  tab.click("Show Bedtime")
  for _ in 0..3 {
    tab.press("d")
    expect comes_into_view(tab, css(".box:focus"))
  }
}

fn comes_into_view(tab: BrowserTab, target: Str) -> Bool {
  wait(500ms)
  (inner, outer) = (tab.bounding_box(target), tab.bounding_box(css("#canvas")))
  outer.x < inner.x + inner.width / 2.0 < outer.x + outer.width
    and outer.y < inner.y + inner.height / 2.0 < outer.y + outer.height
}

test "a box's small print says just once that it commits, and gives way to a verdict or progress" {
  sketch = "> .>Plain ..Nap:2 .>!Firm ..Eat:1,b-1 .>Rested:3 .>!Both:4 .? ..Walk:3 ..Hide:1,a=0"
  tab = open_file(guard_of(sketch, []))
  expect List.filled_by(10, id => tab.texts(css("#box-{id} :is(.caption, .note)")).join(" / ")) == [
    "sequence", "sequence", "tick 1 of 2", "commits", "1 tick / Hunger −1", "sequence / cooldown 3",
    "sequence / commits, cooldown 4", "priority", "3 ticks", "unreachable / Danger → 0",
  ]
}
