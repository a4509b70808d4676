import test_tabs { css, open_tab }

with test_tabs

test "the guard's tree is drawn in order, with its priorities numbered" {
  tab = open_tab("/")
  expect tab.texts(css(".box .title"))[..6]
    == ["Village guard", "Defend", "Danger ≥ 6?", "Fight the wolf", "Ring the bell", "Snack"]
  expect tab.count(css(".box")) == 21 and tab.count(css(".tray")) == 6
  expect tab.texts(css(".wire text")).sorted() == ["1", "2", "3", "4", "5", "6"]
}
