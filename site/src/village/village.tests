import test_tabs { BrowserTab, css, open_blank_tab, open_tab }
import ../rules/guards { greeter }
import ../testing/acting { go_to_tick }
import ../testing/opening { open_file }

with test_tabs

fn pose(tab: BrowserTab) -> Text? { tab.attribute(css(".guard"), "data-pose") }
fn narration(tab: BrowserTab) -> List<Text> { tab.texts(css("figcaption span")) }

test "the guard acts out each tick, and a stop is told before a start" {
  tab = open_tab("/")
  expect pose(tab) == "patrol" and narration(tab) == ["Starts Patrol"]
  go_to_tick(tab, 2)
  expect narration(tab) == ["Carries on with Patrol"]
  go_to_tick(tab, 8)
  expect pose(tab) == "stand" and narration(tab) == ["Finishes Wait"]
  go_to_tick(tab, 11)
  expect pose(tab) == "fight" and narration(tab) == ["Stops Patrol", "Starts Fight the wolf"]
}

test "the scenery follows the facts" {
  tab = open_blank_tab()
  tab.set_reduced_motion(true)
  tab.visit("/")
  village = tab.bounding_box(css(".village"))
  expect not tab.bounding_box(css(".wolf")).overlaps(village)
  go_to_tick(tab, 9)
  expect tab.bounding_box(css(".wolf")).overlaps(village)

  tab.click("A long night")
  go_to_tick(tab, 8)
  expect tab.attribute(css(".night"), "style") == "opacity: 0;"
  go_to_tick(tab, 9)
  expect tab.attribute(css(".night"), "style") == "opacity: 1;"
  expect tab.attribute(css(".visitor"), "style") == "opacity: 0;"
}

test "a fact can be shown as other scenery" {
  tab = open_tab("/")
  go_to_tick(tab, 9)
  tab.click("Edit Danger")
  tab.type("Shown in the village as", "A visitor")
  expect tab.attribute(css(".visitor"), "style") == "opacity: 0.6;"
}

test "the trader is only in the village until he has been greeted" {
  tab = open_file(greeter())
  var visits = List<Int>()
  for tick in 1..=40 {
    go_to_tick(tab, tick)
    if tab.attribute(css(".visitor"), "style") != "opacity: 0;" { visits.push(tick) }
  }

  expect visits == [3, 4, 5, 20, 21, 22]
}
