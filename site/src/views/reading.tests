// Ways for page tests to open the page, to read it, and to give it a file.
import json
import test_tabs { BrowserTab, css, open_blank_tab, open_tab }
import ../rules/examples { Example }
import ../rules/project { Project }

// Opens the mended guard, with nothing to undo.
pub fn open_mended(
  width: Int,
  height: Int,
  has_touch: Bool = false,
  browser: Str = "tab",
) -> BrowserTab {
  tab = open_blank_tab(browser: browser)
  if has_touch { tab.add_touch_screen() }
  tab.resize(width, height)
  tab.store(:local, "project", json.encode(Example.mended.project()))
  tab.visit("/")
  tab
}

pub fn open_blank_creature() -> BrowserTab {
  tab = open_tab("/")
  tab.store(:local, "project", json.encode(Example.blank.project()))
  tab
}

pub fn saved(tab: BrowserTab) -> Project {
  json.try_decode<Project>(tab.stored(:local, "project") else "") else panic("a project is saved")
}

// What's saved for a fact in the first situation, with a digit for each tick, and X for 10.
pub fn painting(tab: BrowserTab, fact: Int) -> Text {
  saved(tab).situations[0]
    .track(fact)
    .map(level => if level == 10 { "X" } else { "{level}" })
    .join("")
}

// How far across a lane or the ruler the middle of a tick is.
pub fn across(tab: BrowserTab, lane: Str, tick: Int) -> F64 {
  tab.bounding_box(lane).width * (F64(tick) - 0.5) / 40.0
}

pub fn lit_branch(tab: BrowserTab) -> List<Text> { tab.texts(css(".box.lit .title")) }
pub fn clock(tab: BrowserTab) -> Text { tab.texts(css(".clock")).join("") }
pub fn go_to_tick(tab: BrowserTab, tick: Int) { tab.type("Current tick", "{tick}") }

// The levels that a fact's lane draws for its first ticks.
pub fn levels(tab: BrowserTab, fact: Int, count: Size) -> Text {
  bars = List.filled_by(count, at => css("#levels-{fact} .bar:nth-child({at + 1})"))
  bars.map(bar => tab.attribute(bar, "data-level") else "?").join(" ")
}

pub fn titles(tab: BrowserTab) -> List<Text> { tab.texts(css(".box .title")) }
pub fn sequences(tab: BrowserTab) -> List<Text> { tab.texts(css(".box.sort-sequence .title")) }
pub fn notes(tab: BrowserTab) -> List<Text> { tab.texts(css(".box .note")) }
pub fn cards(tab: BrowserTab) -> List<Text> { tab.texts(css(".finding h3")) }
pub fn card_details(tab: BrowserTab) -> List<Text> { tab.texts(css(".finding p")) }
pub fn box(title: Str) -> Text { css(".box", showing: title) }

pub fn choose_file(tab: BrowserTab, text: Str) {
  tab.add_file("creature.json", "application/json", text.bytes)
  tab.type(css("input[type=file]"), "creature.json")
}

// Moves the pointer to a tick of a fact's lane, at a share of the lane's height.
pub fn point(tab: BrowserTab, fact: Int, tick: Int, share: F64) {
  lane = css("#levels-{fact}")
  tab.point_at(lane, across(tab, lane, tick), tab.bounding_box(lane).height * (1.0 - share))
}
