import test_tabs { BrowserTab, becomes_true, css, open_tab }
import ../rules/guards { greeter, guard_of }
import ../testing/opening { choose_file, copy_link, open_file }
import ../testing/reading { box, cards, levels, notes }

with test_tabs

fn options(tab: BrowserTab, field: Str) -> List<Text> {
  tab.texts(css("select[aria-label='{field}'] option"))
}

fn chosen_fact(tab: BrowserTab) -> Text {
  id = tab.value("Fact of effect 1")
  tab.texts(css("select[aria-label='Fact of effect 1'] option[value='{id}']")).join("")
}

fn remove_button(place: Int) -> Text { css("[aria-label='Effect {place}'] button") }

test "an apple that lowers hunger ends Welcome's problem, until that's undone" {
  tab = open_tab("/")
  began = cards(tab)
  for target in [box("Eat an apple"), "Add effect"] { tab.click(target) }
  expect tab.is_focused("Fact of effect 1")
  tab.type("Fact of effect 1", "Hunger")
  tab.type("Amount of effect 1", "3")
  expect notes(tab) == ["Hunger −3"] and cards(tab) == began[..3]
  tab.click("Market day")
  expect levels(tab, "Hunger", 13) == "1 1 2 2 2 3 3 3 4 4 1 1 2"
  for _ in 0..3 { tab.click("Undo") }
  expect notes(tab) == [] and tab.is_disabled("Undo")
  expect cards(tab) == began and began[3] == "Crowded out: Welcome"
}

test "a wait has up to three effects, on different facts, and each suits its fact's scale" {
  tab = open_tab("/")
  for target in [box("Defend"), box("Danger ≥ 6?")] {
    tab.click(target)
    expect not tab.is_visible("Add effect")
  }

  tab.click(css(".box.sort-wait"))
  for _ in 0..3 { tab.press_in("Add effect", "enter") }
  expect notes(tab) == ["Danger −1", "Hunger −1", "Trader here → no"]
  expect tab.is_disabled("Add effect") and tab.is_visible("A box has up to 3 effects.")
  newest = tab.bounding_box("Amount of effect 3")
  expect newest.y + newest.height <= tab.bounding_box(css(".inspector footer")).y
  expect options(tab, "Fact of effect 2") == ["Hunger", "Night"]
  expect options(tab, "Change of effect 3") == ["Set to"]
  expect options(tab, "Amount of effect 3") == ["no", "yes"]
  expect options(tab, "Amount of effect 1").join(" ") == "1 2 3 4 5 6 7 8 9 10"

  for (field, choice, first, values) in [
    ("Change", "Set to", "Danger → 1", "Danger set 1"),
    ("Amount", "0", "Danger → 0", "Danger set 0"),
    ("Change", "Raise by", "Danger +1", "Danger raise 1"),
    ("Amount", "10", "Danger +10", "Danger raise 10"),
    ("Fact", "Night", "Night → no", "Night set 0"),
    ("Amount", "yes", "Night → yes", "Night set 1"),
    ("Fact", "Danger", "Danger → 1", "Danger set 1"),
  ] {
    tab.type("{field} of effect 1", choice)
    expect notes(tab) == [first, "Hunger −1", "Trader here → no"]
    (verb, amount) = (tab.value("Change of effect 1"), tab.value("Amount of effect 1"))
    expect "{chosen_fact(tab)} {verb} {amount}" == values
  }
}

test "there's no effect to add once every fact has one" {
  var guard = guard_of("? .Nap:1,a-1", [])
  guard.facts.truncate(1)
  tab = open_file(guard)
  tab.click(box("Nap"))
  expect tab.is_disabled("Add effect") and tab.is_visible("Each effect needs a fact of its own.")
}

test "Enter or a double click removes one effect, and not the next" {
  tab = open_file(guard_of("? .Work:3,a-1,b+2,c=0", []))
  tab.click(box("Work"))
  tab.focus(remove_button(1))
  for _ in 0..2 { tab.press("enter") }
  expect notes(tab) == ["Hunger +2", "Trader here → no"]
  tab.double_click(remove_button(1))
  expect notes(tab) == ["Trader here → no"] and chosen_fact(tab) == "Trader here"
}

test "effects are copied with their box, kept through other edits, saved, downloaded and shared" {
  set_time_limit(2m)
  both: List<Text> = ["Trader here → no", "Hunger +2"]
  tab = open_file(greeter())
  for target in [box("Greet"), "Duplicate box", "Move earlier"] { tab.click(target) }
  tab.type("Ticks", "5")
  tab.type("Acted out as", "Talking")
  tab.reload()
  expect notes(tab) == both + both

  tab.click("Download")
  link = copy_link(tab)
  opener = open_tab("/", browser: "opener")
  choose_file(opener, tab.downloads()[0].text())
  expect notes(opener) == both + both
  friend = open_tab(link, browser: "friend")
  expect becomes_true(10s, () => notes(friend) == both + both)
}
