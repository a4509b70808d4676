import test_tabs { becomes_true, open_tab }
import ../testing/opening { copy_link }
import ../testing/reading { titles }

with test_tabs

fn link_to_changed_guard() -> Text {
  tab = open_tab("/")
  tab.click("Add wait")
  copy_link(tab)
}

test "a link carries the project to a friend, just once, and fits in a chat message" {
  link = link_to_changed_guard()
  expect link.size < 2000
  friend = open_tab(link, browser: "friend")
  expect becomes_true(10s, () => titles(friend).size == 22)
  expect not friend.address().contains("creature")
}

test "a link asks before it replaces the friend's own work" {
  link = link_to_changed_guard()
  friend = open_tab("/", browser: "friend")
  friend.click("Add action")
  friend.visit(link)
  expect becomes_true(10s, () => friend.is_visible("Replace your creature?"))
  friend.click("Replace")
  expect titles(friend).last() == "Wait 2"
}

test "a link that's cut short is refused" {
  friend = open_tab(link_to_changed_guard()[..411], browser: "friend")
  expect becomes_true(
    10s,
    () => friend.is_visible("That link is damaged. It may have been cut short."),
  )
  expect titles(friend).size == 21
}
