import test_tabs { css, open_tab }
import ../views/reading { box, clock, sequences, titles }

with test_tabs

test "the keys step, move, copy, delete and undo" {
  tab = open_tab("/")
  for key in [".", ".", ","] { tab.press(key) }
  expect clock(tab) == "Tick 2 of 40"
  tab.press_in(box("Supper"), "enter")
  for key in ["alt+up", "alt+up", "alt+up", "alt+down", "d"] { tab.press(key) }
  expect sequences(tab)[..4] == ["Defend", "Supper", "Supper", "Snack"]
  tab.press("delete")
  expect titles(tab).size == 21
  tab.press("ctrl+z")
  expect titles(tab).size == 25
  tab.press("backspace")
  expect titles(tab).size == 21
}

const box_keys = ["delete", "backspace", "d", "alt+up", "alt+down"]

test "a box's keys do nothing from another box, a situation's tab or a popover" {
  tab = open_tab("/")
  began = titles(tab)
  tab.click(box("Defend"))
  for place in [box("Patrol"), "Market day", "Delete situation"] {
    if place == "Delete situation" { tab.click("Edit situation") }
    tab.focus(place)
    for key in box_keys {
      tab.press(key)
      expect titles(tab) == began and tab.is_disabled("Undo")
    }
  }

  tab.click(box("Defend"))
  tab.press("d")
  expect titles(tab).size == 25 and tab.is_focused(css(".box[aria-pressed=true]"))
  tab.press("delete")
  expect titles(tab) == began
}

test "the keys leave the root alone, without complaint" {
  tab = open_tab("/")
  tab.click(box("Village guard"))
  for key in ["d", "delete", "alt+down"] { tab.press(key) }
  expect tab.is_disabled("Undo") and tab.count(css(".toast")) == 0
}

test "a key in a field isn't a shortcut" {
  tab = open_tab("/")
  tab.click(box("Patrol"))
  tab.press_in("Name", "delete")
  tab.press_in("Acted out as", "d")
  expect titles(tab).size == 21
}

test "Escape or a click on the bare board deselects" {
  tab = open_tab("/")
  tab.click(box("Patrol"))
  tab.press("escape")
  expect tab.is_visible("How to debug")
  tab.click(box("Patrol"))
  tab.point_at(css("#board"), 500.0, 30.0)
  tab.pointer_down()
  tab.pointer_up()
  expect tab.is_visible("How to debug")
}

test "help opens and closes" {
  tab = open_tab("/")
  tab.click("Help")
  expect tab.is_visible("Duplicate the box")
  tab.press("escape")
  expect not tab.is_visible("Duplicate the box")
}
