// Ways for page tests to get a project into the page: by a save, a file or a link.
import json
import test_tabs { BrowserTab, becomes_true, css, open_blank_tab, open_tab }
import ../rules/examples { Example }
import ../rules/project { Project }

// Opens the mended guard, with nothing to undo.
pub fn open_mended(
  width: Int,
  height: Int,
  has_touch: Bool = false,
  browser: Str = "tab",
) -> BrowserTab {
  tab = open_blank_tab(browser: browser)
  if has_touch { tab.add_touch_screen() }
  tab.resize(width, height)
  save(tab, Example.mended.project())
  tab.visit("/")
  tab
}

// Opens the page on a project that's already saved, so there's nothing to undo.
pub fn open_saved(project: Project) -> BrowserTab {
  tab = open_tab("/")
  save(tab, project)
  tab
}

// Saves a project as another tab would. A tab that's asleep doesn't hear of it.
pub fn save(tab: BrowserTab, project: Project, is_heard: Bool = true) {
  tab.store(:local, "project", json.encode(project), is_heard: is_heard)
}

// Opens the page, and gives it a project as a file.
pub fn open_file(project: Project) -> BrowserTab {
  tab = open_tab("/")
  choose_file(tab, json.encode(project))
  tab
}

pub fn choose_file(tab: BrowserTab, text: Str) {
  tab.add_file("creature.json", "application/json", text.bytes)
  tab.type(css("input[type=file]"), "creature.json")
}

// Presses Copy link, and returns the link as an address that a test can open.
pub fn copy_link(tab: BrowserTab) -> Text {
  tab.click("Copy link")
  expect becomes_true(10s, () => tab.copied() is not none)
  "/#{(tab.copied() else "").cut('#').1 else ""}"
}
