import random
import test_tabs { css, open_tab }
import ../rules/examples { Example }
import ../rules/rewire { Place }
import ../testing/acting { go_to_tick }
import ../testing/opening { open_mended, open_saved, save }
import ../testing/reading { box, cards, lit_branch, saved, sequences, titles }

with test_tabs

test "a branch is built, set up and raised until it runs" {
  tab = open_tab("/")
  tab.click("Add sequence")
  tab.type("Name", "Relax")
  tab.click("Add test")
  tab.type("Fact", "Hunger")
  tab.type("Passes when it's", "Below")
  tab.type("Level", "2")
  tab.click("Add action")
  tab.type("Name", "Whistle")
  tab.type("Ticks", "4")
  expect titles(tab)[21..] == ["Relax", "Hunger < 2?", "Whistle"]

  tab.click(box("Relax"))
  expect tab.is_disabled("Move later")
  tab.click("Move earlier")
  tab.click("Move earlier")
  expect lit_branch(tab) == ["Village guard", "Relax", "Whistle"] and tab.is_visible("tick 1 of 4")
}

test "a new box goes straight after a selected action" {
  tab = open_tab("/")
  tab.click(box("Fight the wolf"))
  tab.click("Add wait")
  expect titles(tab)[3..6] == ["Fight the wolf", "Wait 2", "Ring the bell"]
}

test "a sequence that's set to commit sees its fight through" {
  tab = open_tab("/")
  go_to_tick(tab, 10)
  expect lit_branch(tab).last() == "Patrol"
  tab.click(box("Defend"))
  tab.click("Commit once started")
  expect lit_branch(tab).last() == "Fight the wolf"
}

test "a box can be wired to any group but one of its own" {
  tab = open_tab("/")
  tab.click(box("Snack"))
  expect tab.texts(css(".inspector option")).has("Defend")
    and not tab.texts(css(".inspector option")).has("Snack")
  tab.click(box("Sleep"))
  tab.type("Wired to", "Defend")
  expect titles(tab)[4..7] == ["Ring the bell", "Sleep", "Snack"]
}

const mended = Example.mended.project()

test "coming back in Wired to puts a box in its old place, until something else is done" {
  tab = open_mended(1280, 800)
  tab.click(box("Danger ≥ 6?"))
  tab.focus("Wired to")
  for _ in 0..2 { tab.press("down") }
  expect titles(tab)[4..13] == [
    "Welcome", "Trader here?", "Greet trader", "Supper", "Hunger ≥ 8?", "Go to the inn", "Eat stew",
    "Danger ≥ 6?", "Snack",
  ]
  for _ in 0..2 { tab.press("up") }
  expect titles(tab)[1..3] == ["Defend", "Danger ≥ 6?"] and saved(tab) == mended

  tab.press("down")
  for title in ["Patrol", "Danger ≥ 6?"] { tab.click(box(title)) }
  tab.type("Wired to", "Defend")
  expect titles(tab)[1..5] == ["Defend", "Fight the wolf", "Ring the bell", "Danger ≥ 6?"]
}

test "Wired to forgets a box's old place after a key, a touch or an edit elsewhere" {
  tab = open_mended(820, 1100, has_touch: true)
  tab.tap(box("Danger ≥ 6?"))
  tab.press_in("Wired to", "down")
  match each("focus", "touch", "undo", "other tab") {
    "focus" => tab.press("tab")
    "touch" => tab.tap("Current tick")
    "undo" => for key in ["ctrl+z", "ctrl+shift+z"] { tab.press(key) }
    else => {
      var newer = saved(tab)
      newer.situations[0].name = "Raid"
      save(tab, newer)
    }
  }

  tab.press_in("Wired to", "up")
  expect titles(tab)[1..5] == ["Defend", "Fight the wolf", "Ring the bell", "Danger ≥ 6?"]
}

test "a group's kind keeps the focus, so Down goes back after Up" {
  tab = open_mended(1280, 800)
  tab.click(box("Rounds"))
  tab.press_in("Its children are", "up")
  expect not sequences(tab).has("Rounds")
  tab.press("down")
  expect tab.is_focused("Its children are") and saved(tab) == mended
}

test "any way through Wired to leaves the box last in the group on show, or else where it began" {
  set_time_limit(2m)
  var dice = random.new(each(0..3))
  tab = open_mended(1280, 800)
  for _ in 0..4 {
    (before, id) = (saved(tab), dice.between(1, 20))
    tab.click(css("#box-{id}"))
    tab.focus("Wired to")
    home = tab.value("Wired to")
    for _ in 0..8 {
      tab.press(if dice.chance(0.5) { "down" } else { "up" })
      group = tab.value("Wired to")
      place = Place { group: group.to_int() else panic("an option's value is an id") }
      expect saved(tab).outline
        == if group == home { before.outline } else { rewire.move(before.outline, id, place) }
    }
  }
}

test "every list in the inspector keeps the focus through a choice" {
  set_time_limit(2m)
  tab = open_mended(1280, 800)
  tab.click(box(each("Village guard", "Rounds", "Hunger ≥ 8?", "Patrol")))
  if tab.count(css(".inspector section")) > 0 { tab.click("Add effect") }
  tab.focus("Deselect")
  var tried = 0
  while tab.count(css(".inspector :focus")) == 1 {
    if tab.count(css("select:focus")) == 1 {
      name = tab.name_of(css("select:focus"))
      for key in ["down", "up", "up", "down"] {
        tab.press(key)
        expect tab.is_focused(name)
      }

      tried += 1
    }

    tab.press("tab")
  }

  expect tried > 0
}

test "the root can change its kind, but can't be deleted" {
  tab = open_tab("/")
  tab.click(box("Snack"))
  expect tab.is_visible("Delete box")
  tab.click(box("Village guard"))
  expect not tab.is_visible("Delete box")
  tab.type("Its children are", "Run in sequence")
  expect sequences(tab)[0] == "Village guard" and lit_branch(tab) == []
}

test "deleting and copying are undone and redone" {
  tab = open_tab("/")
  tab.click(box("Snack"))
  tab.click("Duplicate box")
  expect sequences(tab)[..4] == ["Defend", "Snack", "Snack 2", "Supper"]
  tab.click(box("Defend"))
  tab.click("Delete box")
  expect titles(tab).size == 20
  tab.click("Undo")
  tab.click("Undo")
  expect titles(tab).size == 21 and tab.is_disabled("Undo")
  tab.click("Redo")
  expect titles(tab).size == 24
}

test "a copy is numbered, on the board and in the report, wherever it's moved" {
  tab = open_tab("/")
  tab.click(box("Snack"))
  tab.click("Duplicate box")
  expect titles(tab)[5..11]
    == ["Snack", "Hunger ≥ 4?", "Eat an apple", "Snack 2", "Hunger ≥ 4?", "Eat an apple 2"]
  expect tab.texts(css(".finding:nth-child(2) :is(h3, p)")) == [
    "Unreachable: Eat an apple 2",
    "Whenever the tests that open “Snack 2” would pass, “Snack” comes first and can't fail.",
  ]
  tab.click("Move earlier")
  expect sequences(tab)[..3] == ["Defend", "Snack 2", "Snack"] and tab.value("Name") == "Snack"
}

test "the original keeps its title, though an older box has been deleted" {
  tab = open_tab("/")
  for target in [box("Defend"), "Delete box", box("Snack"), "Duplicate box"] { tab.click(target) }
  expect sequences(tab)[..2] == ["Snack", "Snack 2"]
  expect tab.texts(css(".box[aria-pressed=true] .title")) == ["Snack 2"]
}

test "a copy's number skips a title that's taken" {
  tab = open_tab("/")
  tab.click(box("Welcome"))
  tab.type("Name", "Snack 2")
  tab.click(css("#box-5"))
  tab.click("Duplicate box")
  expect sequences(tab)[1..5] == ["Snack", "Snack 3", "Supper", "Snack 2"]
}

test "a burst of typing is one step, and a blank name falls back to the kind" {
  tab = open_tab("/")
  tab.click(box("Defend"))
  for typed in ["Def", "D", " "] { tab.type("Name", typed) }
  expect titles(tab)[1] == "Sequence"
  tab.click("Undo")
  expect titles(tab)[1] == "Defend" and tab.value("Name") == "Defend"
}

test "the selected box is explained for the tick and the situation on show" {
  tab = open_tab("/")
  tab.click(box("Hunger ≥ 4?"))
  tab.click("Market day")
  go_to_tick(tab, 13)
  expect tab.texts(css(".why")) == ["Tick 13: Passes, because Hunger is 5."]
  tab.click("Deselect")
  expect tab.is_visible("How to debug")
}

test "following the blank creature's hint makes it act, and its unnamed boxes are numbered" {
  tab = open_tab("/")
  tab.click("Start from")
  tab.click("A blank creature")
  expect tab.is_visible("This creature has nothing to do yet.")
    and tab.is_visible("Has nothing to do")
  expect tab.is_visible("Problems 0") and cards(tab) == ["Idle: A quiet day"]
  for sort in ["sequence", "test", "action", "action"] { tab.click("Add {sort}") }
  tab.type("Danger from this tick", "5")
  go_to_tick(tab, 4)
  expect lit_branch(tab) == ["My creature", "Sequence", "Action 2"]
}

test "a group with nothing in it is explained, and so is the root above it" {
  (tab, why) = (open_saved(Example.blank.project()), css(".why"))
  tab.click(box("My creature"))
  expect tab.texts(why) == ["Tick 1: Fails, because it has nothing to try."]
  for target in ["Add priority", box("My creature")] { tab.click(target) }
  expect tab.texts(why) == ["Tick 1: Fails, because all of its children failed."]
  tab.click("Add sequence")
  expect tab.texts(why) == ["Tick 1: Passes, because it has nothing to do."]
  tab.click(box("My creature"))
  expect tab.texts(why) == ["Tick 1: Takes “Sequence”, its first child that doesn't fail."]
}
