import test_tabs { BrowserTab, css }
import ../pages { open_with, saved_chart, settle, verdict }
import ../rules/fixtures { strait }

with test_tabs

fn open_sea(tab: BrowserTab, item: Str) {
  tab.click(css(".sea-name"))
  tab.click(item)
  settle()
}

test "another sea replaces the chart, and Undo brings that back" {
  tab = open_with(strait())
  open_sea(tab, "Gullet Narrows")
  expect verdict(tab) == ["Not independent", "Kingsferry Roads could cut both routes."]
  tab.click("Undo")
  expect saved_chart(tab) == strait()
}

test "each invented sea is new" {
  tab = open_with(strait())
  open_sea(tab, "Invent a sea")
  first = saved_chart(tab)
  open_sea(tab, "Invent a sea")
  expect saved_chart(tab) != first and tab.count(css(".core")) == 2
}

test "a painted chart that an example replaced can be had back after a reload" {
  tab = open_with(strait())
  tab.click("Landings")
  tab.type("First landing's name", "Home")
  tab.press("enter")
  painted = saved_chart(tab)
  open_sea(tab, "Open Water")
  tab.reload()
  expect tab.is_disabled("Undo")
  open_sea(tab, "Earlier chart 1: Test Strait")
  expect saved_chart(tab) == painted
}
