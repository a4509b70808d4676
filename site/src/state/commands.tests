import test_tabs { BrowserTab, css, open_tab, wait }
import ../rules/examples { Example }
import ../rules/rewire
import ../testing/opening { save }
import ../testing/reading { box, clock, lane_of, sequences, titles }

with test_tabs

test "the keys step, move, copy, delete and undo" {
  tab = open_tab("/")
  for key in [".", ".", ","] { tab.press(key) }
  expect clock(tab) == "Tick 2 of 40"
  tab.press_in(box("Supper"), "enter")
  for key in ["alt+up", "alt+up", "alt+up", "alt+down", "d"] { tab.press(key) }
  expect sequences(tab)[..4] == ["Defend", "Supper", "Supper 2", "Snack"]
  tab.press("delete")
  expect titles(tab).size == 21
  tab.press("ctrl+z")
  expect titles(tab).size == 25
  tab.press("backspace")
  expect titles(tab).size == 21
}

const box_keys = ["delete", "backspace", "d", "alt+up", "alt+down"]

test "a box's keys do nothing from another box, a situation's tab or a popover" {
  tab = open_tab("/")
  began = titles(tab)
  tab.click(box("Defend"))
  for place in [box("Patrol"), "Market day", "Delete situation"] {
    if place == "Delete situation" { tab.click("Edit situation") }
    tab.focus(place)
    for key in box_keys {
      tab.press(key)
      expect titles(tab) == began and tab.is_disabled("Undo")
    }
  }

  tab.click(box("Defend"))
  tab.press("d")
  expect titles(tab).size == 25 and tab.is_focused(css(".box[aria-pressed=true]"))
  tab.press("delete")
  expect titles(tab) == began
}

// Whether the keys leave the saved project just as it is. Delete would hide a copy, so each is
// checked.
fn keys_change_nothing(tab: BrowserTab) -> Bool {
  saved = tab.stored(:local, "project")
  box_keys.all(key => {
    tab.press(key)
    tab.stored(:local, "project") == saved
  })
}

test "no key changes a box from any other box, or from anywhere in the timeline" {
  set_time_limit(3m)
  tab = open_tab("/")
  tab.click(box("Snack"))
  tab.focus(box("Village guard"))
  var tried = 0
  while tab.count(css(".report:focus-within")) == 0 {
    if tab.count(css(".box[aria-pressed=false]:focus, .timeline :focus:not(select)")) == 1 {
      expect keys_change_nothing(tab)
      tried += 1
    }

    tab.press("tab")
  }

  expect tried > 30
}

test "no key changes a box after a click in the timeline or a menu, even on what can't keep the focus" {
  set_time_limit(2m)
  tab = open_tab("/")
  tab.click(box("Snack"))
  for target in each(
    css(".clock"),
    lane_of("Hunger"),
    "Wait, ticks 7–8, finished",
    "Next tick/Previous tick",
    "Add situation/Add situation/Add situation",
    "Edit situation/Delete situation",
    "Add fact",
    "Start from",
  ).split('/') {
    tab.click(target)
  }

  wait(100ms)
  expect keys_change_nothing(tab)
}

test "the keys act on the selected box from the toolbox, the inspector and the report" {
  tab = open_tab("/")
  tab.click(box("Snack"))
  tab.focus(each("Add wait", "Move later", "Show Bedtime"))
  tab.press("alt+down")
  expect sequences(tab)[..3] == ["Defend", "Supper", "Snack"]
  tab.press("d")
  expect titles(tab).size == 24 and tab.is_focused(css(".box[aria-pressed=true]"))
}

test "the keys work again once a click has left the timeline" {
  tab = open_tab("/")
  for target in [box("Snack"), "Market day", css(".village figcaption")] { tab.click(target) }
  tab.press("delete")
  expect titles(tab).size == 18
}

test "a copy that isn't made takes neither the selection nor the focus" {
  tab = open_tab("/")
  tab.click(box("Snack"))
  var newer = Example.guard.project()
  newer.outline = rewire.duplicate(newer.outline, 1) else panic("there's room")
  save(tab, newer, is_heard: false)
  tab.press("d")
  expect titles(tab).size == 25 and tab.is_focused(box("Snack")) and tab.value("Name") == "Snack"
}

test "the keys leave the root alone, without complaint" {
  tab = open_tab("/")
  tab.click(box("Village guard"))
  for key in ["d", "delete", "alt+down"] { tab.press(key) }
  expect tab.is_disabled("Undo") and tab.count(css(".toast")) == 0
}

test "a key in a field isn't a shortcut" {
  tab = open_tab("/")
  tab.click(box("Patrol"))
  tab.press_in("Name", "delete")
  tab.press_in("Acted out as", "d")
  expect titles(tab).size == 21
}

test "Escape or a click on the bare board deselects" {
  tab = open_tab("/")
  tab.click(box("Patrol"))
  tab.press("escape")
  expect tab.is_visible("How to debug")
  tab.click(box("Patrol"))
  tab.point_at(css("#board"), 500.0, 30.0)
  tab.pointer_down()
  tab.pointer_up()
  expect tab.is_visible("How to debug")
}

test "help opens and closes" {
  tab = open_tab("/")
  tab.click("Help")
  expect tab.is_visible("Duplicate the box")
  expect tab.is_visible("To see them at work, start from “The village guard, with effects”.")
  tab.press("escape")
  expect not tab.is_visible("Duplicate the box")
}
