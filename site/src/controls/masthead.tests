import random
import test_tabs { BrowserTab, css }
import ../pages { open_sea, open_with, saved_chart, verdict }
import ../rules/chart { Chart }
import ../rules/fixtures { strait }
import ../sessions { Step, open_oldest, take_step }

with test_tabs

test "another sea replaces the chart, and Undo brings that back" {
  tab = open_with(strait())
  open_sea(tab, "Gullet Narrows")
  expect verdict(tab) == ["Not independent", "Kingsferry Roads could cut both routes."]
  tab.click("Undo")
  expect saved_chart(tab) == strait()
}

test "each invented sea is new" {
  tab = open_with(strait())
  open_sea(tab, "Invent a sea")
  first = saved_chart(tab)
  open_sea(tab, "Invent a sea")
  expect saved_chart(tab) != first and tab.count(css(".core")) == 2
}

test "a painted chart that an example replaced can be had back after a reload" {
  tab = open_with(strait())
  tab.click("Landings")
  tab.type("First landing's name", "Home")
  tab.press("enter")
  painted = saved_chart(tab)
  open_sea(tab, "Open Water")
  tab.reload()
  expect tab.is_disabled("Undo")
  open_sea(tab, "Earlier chart 1: Test Strait")
  expect saved_chart(tab) == painted
}

test "seas that were only looked at aren't kept" {
  tab = pages.open_example()
  for item in ["Open Water", "Invent a sea", "Gullet Narrows"] { open_sea(tab, item) }
  tab.click(css(".sea-name"))
  expect tab.is_visible("Invent a sea") and tab.count(css(".earlier")) == 0
}

// Opens the oldest of the earlier charts until it has seen them all.
fn reachable_charts(tab: BrowserTab) -> List<Chart> {
  var charts: List<Chart> = [saved_chart(tab)]
  loop {
    open_oldest(tab)
    if charts[1..].has(saved_chart(tab)) { return charts }
    charts.push(saved_chart(tab))
  }
}

const kinds_of_step: List<Step> = [:work, :example, :invent, :file, :earlier, :undo, :reload]

// Each run takes every one of those, in its own order.
test "work that's replaced by another chart is never lost" {
  set_time_limit(120s)
  var rng = random.new(each(0..6)), steps = kinds_of_step + List.filled(3, Step.work)
  rng.shuffle(edit steps)
  tab = open_with(strait())
  var replaced = List<Chart>()
  for number, step in [Step.work] + steps {
    before = saved_chart(tab)
    take_step(tab, step, "Work {number}")
    is_replaced = step is :example | :invent | :file | :earlier and saved_chart(tab) != before
    if is_replaced and before.start.name.starts_with("Work") { replaced.push(before) }
  }

  tab.reload()
  reachable = reachable_charts(tab)
  expect replaced.count(it => not reachable.has(it)) == 0
}
