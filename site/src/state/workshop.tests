import test_tabs
import ../rules/examples { Example }
import ../testing/opening { open_saved }

with test_tabs

test "Undo keeps 200 steps" {
  set_time_limit(3m)
  tab = open_saved(Example.blank.project())
  for choice in 1..=201 { tab.type("Danger from this tick", "{choice % 10}") }
  for _ in 0..200 {
    expect tab.is_enabled("Undo")
    tab.click("Undo")
  }

  expect tab.is_disabled("Undo") and tab.value("Danger from this tick") == "1"
}
