import test_tabs { BrowserTab, css, open_tab }
import ../rules/examples { Example }
import ../rules/guards { greeter }
import ../testing/opening { open_file, open_mended, open_saved }
import ../testing/reading { box, lane_of, levels, titles }

with test_tabs

fn situations(tab: BrowserTab) -> List<Text> { tab.texts(css(".timeline [role=tab]")) }

test "a situation is copied with its facts, and renamed" {
  tab = open_tab("/")
  tab.click("Market day")
  tab.click("Edit situation")
  tab.click("Duplicate")
  expect situations(tab).last() == "Market day copy" and levels(tab, "Hunger", 3) == "1 1 2"
  tab.click("Edit situation")
  tab.type("Situation's name", "Famine")
  expect situations(tab) == ["Wolf at the fence", "Market day", "A long night", "Famine"]
}

test "there are from one to six situations" {
  tab = open_tab("/")
  for _ in 0..3 { tab.click("Add situation") }
  expect tab.is_disabled("Add situation")
  for _ in 0..5 {
    tab.click("Edit situation")
    tab.click("Delete situation")
  }

  tab.click("Edit situation")
  expect situations(tab) == ["Wolf at the fence"] and tab.is_disabled("Delete situation")
}

test "undoing a new situation shows one that's left" {
  tab = open_tab("/")
  tab.click("Add situation")
  tab.click("Undo")
  expect tab.texts(css(".timeline [aria-selected=true]")) == ["A long night"]
}

test "a new fact can be tested, and can't be deleted until it isn't" {
  tab = open_tab("/")
  tab.click("Add fact")
  tab.click("A yes or a no")
  tab.click("Edit Fact 5")
  tab.type("Fact's name", "Raining")
  tab.press("enter")
  tab.type("Raining from this tick", "yes")
  tab.click("Add test")
  tab.type(css(".inspector label:first-of-type select"), "Raining")
  expect titles(tab).last() == "Raining?"

  tab.click("Edit Raining")
  expect tab.is_visible("It can't be deleted while a box tests it.")
  tab.press("escape")
  tab.click("Delete box")
  tab.click("Edit Raining")
  tab.click("Delete fact")
  expect tab.count(css(".levels")) == 4
}

test "a new fact's lane is scrolled into view, until there are eight" {
  tab = open_tab("/")
  for _ in 0..4 {
    tab.click("Add fact")
    tab.click("A level from 0 to 10")
  }

  expect tab.bounding_box(lane_of("Fact 8")).overlaps(tab.bounding_box(css(".timeline")))
  expect tab.is_disabled("Add fact")
}

test "a fact can't be deleted while an effect changes it, though no box tests it" {
  tab = open_file(greeter())
  tab.click("Edit Trader here")
  expect tab.is_visible("It can't be deleted while a box tests it, or while an effect changes it.")
  tab.press("escape")
  tab.click("Edit Hunger")
  expect tab.is_visible("It can't be deleted while an effect changes it.")
  expect not tab.is_visible("Delete fact")
  tab.press("escape")
  for target in [box("Greet"), "Delete box", "Edit Hunger", "Delete fact"] { tab.click(target) }
  expect tab.count(css(".levels")) == 3
}

test "a situation or a fact with a blank name still has a title" {
  tab = open_mended(1280, 800)
  tab.click("Edit situation")
  tab.type("Situation's name", " ")
  tab.click("Duplicate")
  expect situations(tab) == ["Untitled", "Market day", "A long night", "Untitled copy"]
  tab.click("Edit Night")
  tab.type("Fact's name", "")
  expect titles(tab)[15..18] == ["Bedtime", "Unnamed fact?", "Sleep"]
}

test "the last fact can't be deleted" {
  tab = open_saved(Example.blank.project())
  for name in ["Danger", "Hunger", "Trader here"] {
    for target in ["Edit {name}", "Delete fact"] { tab.click(target) }
  }

  tab.click("Edit Night")
  expect tab.is_visible("A project needs at least one fact.") and not tab.is_visible("Delete fact")
}
