import test_tabs
import ../pages { open_with }
import ../rules/fixtures { strait }

with test_tabs

test "Undo keeps the last 100 steps" {
  set_time_limit(300s)
  tab = open_with(strait())
  tab.click("Landings")
  for step in 0..101 {
    pages.set_approach(tab, if step % 2 == 0 { 45 } else { 50 })
  }

  for _ in 0..100 {
    expect tab.is_enabled("Undo")
    tab.click("Undo")
  }

  expect tab.is_disabled("Undo") and tab.value("Shore approach") == "45"
}
