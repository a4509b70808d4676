import test_tabs { BrowserTab, css, wait }
import ../rules/examples { Example }
import ../views/reading { box, open_mended, painting, point, saved, titles }

with test_tabs

const mended = Example.mended.project()
const night = 4

fn click_lane(tab: BrowserTab, fact: Int, tick: Int, share: F64) {
  point(tab, fact, tick, share)
  tab.pointer_down()
  tab.pointer_up()
}

test "a double click on Delete situation only deletes it" {
  tab = open_mended(1500, 950)
  tab.click("Edit situation")
  tab.double_click("Delete situation")
  expect saved(tab).situations == mended.situations[1..]
  tab.click("Undo")
  expect saved(tab) == mended
}

test "a double click on Duplicate makes one true copy" {
  tab = open_mended(1280, 800)
  tab.click("Edit situation")
  tab.double_click("Duplicate")
  expect saved(tab).situations.map(it => it.tracks)
    == [0, 1, 2, 0].map(at => mended.situations[at].tracks)
}

test "a double click on Delete box paints nothing in a narrow window, and quick clicks on a lane do" {
  (width, height) = each((600, 900), (390, 800))
  tab = open_mended(width, height)
  tab.click(box("Danger ≥ 6?"))
  button = tab.bounding_box("Delete box")
  tab.scroll_by(css(".village"), 0.0, button.y + button.height - F64(height))
  wait(1s)
  tab.double_click("Delete box")
  expect not titles(tab).has("Danger ≥ 6?") and titles(tab).size == 20
  expect saved(tab).situations == mended.situations

  wait(1s)
  for tick in [3, 5] { click_lane(tab, night, tick, 0.5) }
  expect painting(tab, night) == "0010100000000000000000000000000000000000"
}
