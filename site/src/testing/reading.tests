// Ways for page tests to read the page, and what it has saved.
import json
import test_tabs { BrowserTab, css }
import ../rules/project { Project }

pub fn saved(tab: BrowserTab) -> Project {
  json.try_decode<Project>(tab.stored(:local, "project") else "") else panic("a project is saved")
}

// What's saved for a fact in the first situation, with a digit for each tick, and X for 10.
pub fn painting(tab: BrowserTab, fact: Str) -> Text {
  project = saved(tab)
  named = project.facts.first_where(it => it.name == fact) else panic("no fact has this name")
  project.situations[0].track(named.id)
    .map(level => if level == 10 { "X" } else { "{level}" })
    .join("")
}

pub fn lit_branch(tab: BrowserTab) -> List<Text> { tab.texts(css(".box.lit .title")) }
pub fn clock(tab: BrowserTab) -> Text { tab.texts(css(".clock")).join("") }

// A fact's lane, or something in it.
pub fn lane_of(fact: Str, inside: Str = "") -> Text {
  css(".fact-name:has([aria-label='{fact} from this tick']) + .levels {inside}".trim())
}

// The levels that a fact's lane draws for its first ticks.
pub fn levels(tab: BrowserTab, fact: Str, count: Size) -> Text {
  bars = List.filled_by(count, at => lane_of(fact, inside: ".bar:nth-child({at + 1})"))
  bars.map(bar => tab.attribute(bar, "data-level") else "?").join(" ")
}

pub fn titles(tab: BrowserTab) -> List<Text> { tab.texts(css(".box .title")) }
pub fn sequences(tab: BrowserTab) -> List<Text> { tab.texts(css(".box.sort-sequence .title")) }
pub fn notes(tab: BrowserTab) -> List<Text> { tab.texts(css(".box .note")) }
pub fn cards(tab: BrowserTab) -> List<Text> { tab.texts(css(".finding h3")) }
pub fn card_details(tab: BrowserTab) -> List<Text> { tab.texts(css(".finding p")) }
pub fn box(title: Str) -> Text { css(".box", showing: title) }
