// Ways for page tests to read the page, and to give it a file.
import test_tabs { BrowserTab, css }

pub fn lit_branch(tab: BrowserTab) -> List<Text> { tab.texts(css(".box.lit .title")) }
pub fn clock(tab: BrowserTab) -> Text { tab.texts(css(".clock")).join("") }
pub fn go_to_tick(tab: BrowserTab, tick: Int) { tab.type("Current tick", "{tick}") }

// The levels that a fact's lane draws for its first ticks.
pub fn levels(tab: BrowserTab, fact: Int, count: Size) -> Text {
  bars = List.filled_by(count, at => css("#levels-{fact} .bar:nth-child({at + 1})"))
  bars.map(bar => tab.attribute(bar, "data-level") else "?").join(" ")
}

pub fn titles(tab: BrowserTab) -> List<Text> { tab.texts(css(".box .title")) }
pub fn sequences(tab: BrowserTab) -> List<Text> { tab.texts(css(".box.sort-sequence .title")) }
pub fn notes(tab: BrowserTab) -> List<Text> { tab.texts(css(".box .note")) }
pub fn box(title: Str) -> Text { css(".box", showing: title) }

pub fn choose_file(tab: BrowserTab, text: Str) {
  tab.add_file("creature.json", "application/json", text.bytes)
  tab.type(css("input[type=file]"), "creature.json")
}
