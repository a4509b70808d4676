import test_tabs { BrowserTab, becomes_true, css, open_tab }
import ../rules/guards { guard_of, trader }
import ../testing/acting { go_to_tick }
import ../testing/opening { choose_file, copy_link, open_file, open_mended }
import ../testing/reading { box, card_details, cards, lit_branch, notes }

with test_tabs

// The trader stays all day, and Welcome is selected.
fn open_greeter() -> BrowserTab {
  guard = guard_of("? .>Welcome ..c>=1 ..Greet:3 .Patrol:6", [trader(1, 40)])
  tab = open_file(guard)
  tab.click(box("Welcome"))
  tab
}

test "a cooldown gives Patrol a turn, until it's undone or removed" {
  tab = open_greeter()
  expect tab.value("Cooldown") == "0" and cards(tab) == ["Crowded out: Patrol"]
  tab.type("Cooldown", "10 ticks")
  expect notes(tab) == ["cooldown 10"] and cards(tab) == [] and tab.is_visible("Problems 0")
  go_to_tick(tab, 5)
  expect tab.texts(css(".why")) == ["Tick 5: Fails, because it's cooling down (tick 2 of 10)."]
  expect lit_branch(tab).last() == "Patrol"

  tab.click("Undo")
  expect tab.value("Cooldown") == "0" and notes(tab) == [] and cards(tab) == ["Crowded out: Patrol"]
  tab.click("Redo")
  expect tab.value("Cooldown") == "10"
  tab.type("Cooldown", "None")
  expect notes(tab) == [] and cards(tab) == ["Crowded out: Patrol"]
}

test "only a sequence has the field, and it goes from 1 to 40 ticks" {
  tab = open_greeter()
  choices = tab.texts(css(".inspector option")).filter(it => it.contains(" tick"))
  expect (choices.size, choices.first(), choices.last()) == (40, "1 tick", "40 ticks")
  for target in [css("#box-0"), box("Trader here?"), box("Greet")] {
    tab.click(target)
    expect not tab.is_visible("Cooldown")
  }
}

test "a cooldown is shown with committing, and is copied, saved, downloaded and shared" {
  set_time_limit(2m)
  both = List.filled(2, Text("commits, cooldown 40"))
  tab = open_greeter()
  tab.type("Cooldown", "40 ticks")
  for target in ["Commit once started", "Duplicate box", "Move earlier"] { tab.click(target) }
  tab.reload()
  expect notes(tab) == both

  tab.click("Download")
  link = copy_link(tab)
  (opener, file) = (open_tab("/", browser: "opener"), tab.downloads()[0].text())
  choose_file(opener, file.replace(`"cooldown":40`, `"cooldown":41`))
  expect opener.is_visible("That file isn't a creature from this studio.") and notes(opener) == []
  choose_file(opener, file)
  expect notes(opener) == both
  friend = open_tab(link, browser: "friend")
  expect becomes_true(10s, () => notes(friend) == both)
}

test "a sequence that's crowded out still shows its cooldown, and that it commits" {
  tab = open_tab("/")
  for target in [box("Welcome"), "Commit once started"] { tab.click(target) }
  tab.type("Cooldown", "40 ticks")
  expect tab.texts(css(".box[aria-pressed=true] :is(.caption, .note)"))
    == ["crowded out", "commits, cooldown 40"]
}

test "a sequence that's turned into a priority and back has no cooldown, unless that's undone" {
  tab = open_greeter()
  tab.type("Cooldown", "40 ticks")
  for choice in ["Tried by priority", "Run in sequence"] {
    tab.type("Its children are", choice)
    expect notes(tab) == []
  }

  expect tab.value("Cooldown") == "0"
  for _ in 0..2 { tab.click("Undo") }
  expect notes(tab) == ["cooldown 40"] and tab.value("Cooldown") == "40"
}

test "Help explains cooldowns" {
  tab = open_tab("/")
  tab.click("Help")
  expect tab.has_text(css("dialog"), "A sequence may have a cooldown of 1 to 40 ticks")
}

test "a sequence that's turned into a priority and back no longer commits, unless that's undone" {
  tab = open_mended(1280, 800)
  tab.click(box("Defend"))
  for choice in ["Tried by priority", "Run in sequence"] { tab.type("Its children are", choice) }
  expect cards(tab) == ["Dithering: Fight the wolf ⇄ Patrol"]
  expect card_details(tab) == ["They swap 8 times on ticks 9–16 of “Wolf at the fence”."]
  expect not tab.is_checked("Commit once started")
  for _ in 0..2 { tab.click("Undo") }
  expect tab.is_checked("Commit once started") and cards(tab) == []
}

test "changing a test's fact resets its comparison and its level, unless that's undone" {
  tab = open_mended(1280, 800)
  title = css(".box[aria-pressed=true] .title")
  tab.click(box("Hunger ≥ 8?"))
  for (field, choice, shown) in [
    ("Passes when it's", "Below", "Hunger < 8?"),
    ("Fact", "Danger", "Danger ≥ 5?"),
    ("Fact", "Night", "Night?"),
  ] {
    tab.type(field, choice)
    expect tab.texts(title) == [shown]
  }

  for _ in 0..2 { tab.click("Undo") }
  expect tab.texts(title) == ["Hunger < 8?"]
}
