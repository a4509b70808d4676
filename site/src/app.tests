import test_tabs { css, open_tab }

with test_tabs

test "the page and its tables fit a phone, a tablet and a laptop" {
  tab = open_tab("/")
  tab.resize(each(360, 800, 1024), 740)
  tab.click("Show Bedtime")
  expect 0.0 <= tab.bounding_box(css(".box[aria-pressed=true]")).y < 740.0
  for choice in ["Interrupted 9", "Totals"] {
    tab.click(choice)
    expect not tab.overflows_horizontally(css("html"))
    expect tab.bounding_box(css("table")).width <= tab.bounding_box(css(".report")).width
  }
}
