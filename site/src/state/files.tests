import test_tabs { css, open_tab }
import ../rules/guards { greeter, guard_of }
import ../rules/project { Fact }
import ../testing/acting { click_lane }
import ../testing/opening { choose_file, open_file, save }
import ../testing/reading { levels, titles }

with test_tabs

test "work outlasts a reload" {
  tab = open_tab("/")
  tab.click("Add wait")
  tab.type("Hunger from this tick", "7")
  tab.reload()
  expect titles(tab).size == 22 and levels(tab, "Hunger", 2) == "7 7"
}

test "two tabs build on each other's changes, and neither can undo the other's" {
  (first, second) = (open_tab("/"), open_tab("/"))
  first.click("Add wait")
  second.click("Add action")
  expect titles(first)[21..] == ["Wait 2", "Action"] and titles(second) == titles(first)
  expect first.is_disabled("Undo")
}

test "a tab that was asleep doesn't erase what another has made since" {
  tab = open_tab("/")
  save(tab, Example.blank.project(), is_heard: false)
  tab.click("Add wait")
  tab.reload()
  expect titles(tab)[0] == "My creature"
}

test "whatever a tab that's behind tries to change, it catches up instead, and says so" {
  set_time_limit(2m)
  tab = open_tab("/")
  for control in ["Add wait", "Add wait", "Undo"] { tab.click(control) }
  newer = json.encode(Example.blank.project())
  tab.store(:local, "project", newer, is_heard: false)
  controls = each(
    "Undo",
    "Redo",
    "Add test",
    "Add situation",
    "Add fact/A yes or a no",
    "Move “Bedtime” above “Rounds”",
    "A long night/Edit situation/Delete situation",
    "Start from/The village guard, mended/Replace",
  )
  for control in controls.split('/') { tab.click(control) }
  expect tab.stored(:local, "project") == newer and titles(tab) == ["My creature"]
  expect tab.is_visible("Another tab had changed this creature. This is the latest, so try again.")
  expect tab.is_disabled("Undo") and tab.is_disabled("Redo")
  tab.click("Add wait")
  expect titles(tab) == ["My creature", "Wait"]
}

test "work that can't be saved stays on the page" {
  tab = open_tab("/")
  tab.click("Add wait")
  tab.set_storage_full(true)
  for _ in 0..3 { tab.click("Add wait") }
  tab.click("Undo")
  expect titles(tab).size == 24 and tab.has_text(css("[role=alert]"), "couldn't be saved")
}

test "a damaged save is reported" {
  tab = open_tab("/")
  tab.store(:local, "project", "\{}")
  tab.reload()
  expect tab.is_visible("Your saved creature couldn't be read, so this is the example.")
}

test "an example replaces changed work only after asking, and that can be undone" {
  tab = open_tab("/")
  tab.click("Start from")
  tab.click("A blank creature")
  tab.click("Add wait")
  for (answer, size) in [("Cancel", 2), ("Replace", 21)] {
    tab.click("Start from")
    tab.click("The village guard, mended")
    tab.click(answer)
    expect titles(tab).size == size
  }

  tab.click("Undo")
  expect titles(tab) == ["My creature", "Wait"]
}

test "a download opens in another browser" {
  tab = open_tab("/")
  tab.click("Add wait")
  tab.click("Download")
  expect tab.downloads()[0].name == "Village guard.json"
  friend = open_tab("/", browser: "friend")
  choose_file(friend, tab.downloads()[0].text())
  expect titles(friend).size == 22
}

test "a box can be copied in a file whose ids go as high as they can" {
  var guard = Example.guard.project()
  guard.outline.rows[20].id = each(9_007_199_254_740_991, Int.max_value())
  tab = open_file(guard)
  tab.click(css("#box-5"))
  tab.press("d")
  tab.reload()
  expect titles(tab)[5..11].filter(title => title.starts_with("Snack")) == ["Snack", "Snack 2"]
}

test "a fact that a file gives the id 0 is painted and tested like any other" {
  var guard = guard_of("? .Nap:1", [])
  guard.facts.insert(0, Fact { id: 0, name: "Thirst", scale: :gauge })
  tab = open_file(guard)
  for target in ["Add test", "Move earlier"] { tab.click(target) }
  click_lane(tab, "Thirst", 1, 0.7)
  expect levels(tab, "Thirst", 2) == "7 0"
  expect tab.texts(css(".why")) == ["Tick 1: Passes, because Thirst is 7."]
}

test "a file that breaks a rule is refused" {
  good = json.encode(Example.mended.project())
  (from, to) = each(
    (`"outline"`, `"x"`),
    (`"depth":2`, `"depth":3`),
    (`"fact":4`, `"fact":9`),
    (`"id":7`, `"id":6`),
    (`"threshold":1`, `"threshold":2`),
    ("[0,0,0,1,", "[1,"),
  )
  expect good.contains(from)
  tab = open_tab("/")
  choose_file(tab, good.replace(from, to))
  expect tab.is_visible("That file isn't a creature from this studio.") and tab.is_disabled("Undo")
}

test "a file is refused if an effect is on no fact, or is off its fact's scale" {
  good = json.encode(greeter())
  (from, to) =
    each((`"fact":2,"verb"`, `"fact":9,"verb"`), (`"set","amount":0`, `"set","amount":2`))
  expect good.contains(from)
  tab = open_tab("/")
  choose_file(tab, good.replace(from, to))
  expect tab.is_visible("That file isn't a creature from this studio.") and tab.is_disabled("Undo")
}

test "a save or a file from before there were effects still opens" {
  older = `{"outline":{"rows":[{"id":0,"depth":0,"name":"Cat","kind":"priority"},`
    + `{"id":1,"depth":1,"name":"Nap","kind":{"action":[3,"sleep"]}}]},`
    + `"facts":[{"id":1,"name":"Danger","scale":"gauge","scenery":"wolf"}],`
    + `"situations":[{"name":"A quiet day","tracks":[]}]}`
  (saver, opener) = (open_tab("/"), open_tab("/", browser: "friend"))
  saver.store(:local, "project", older)
  saver.reload()
  choose_file(opener, older)
  expect titles(saver) == ["Cat", "Nap"] and titles(opener) == ["Cat", "Nap"]
}

test "a save or a file from before there were cooldowns still opens, and is written as it was" {
  older = `{"outline":{"rows":[{"id":0,"depth":0,"name":"Cat","kind":{"sequence":true},`
    + `"effects":[]},{"id":1,"depth":1,"name":"Nap","kind":{"wait":3},"effects":[]}]},`
    + `"facts":[{"id":1,"name":"Danger","scale":"gauge","scenery":"wolf"}],`
    + `"situations":[{"name":"A quiet day","tracks":[]}]}`
  (saver, opener) = (open_tab("/"), open_tab("/", browser: "friend"))
  saver.store(:local, "project", older)
  saver.reload()
  choose_file(opener, older)
  for tab in [saver, opener] {
    tab.click("Download")
    expect tab.downloads()[0].text() == older
  }
}
