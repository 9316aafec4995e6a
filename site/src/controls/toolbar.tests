import test_tabs { BrowserTab, css }
import ../pages {
  change_landings, digits, open_sea, open_with, point_at, saved_chart, settle, total, verdict,
}
import ../rules/chart { Landing }
import ../rules/fixtures { at, block, double_strait, hazard, strait }
import ../seas/examples { Example }

with test_tabs

test "a landing's new name is on the chart and the profiles" {
  tab = open_with(strait())
  tab.click("Landings")
  tab.type("Second landing's name", "Far Quay")
  tab.press("enter")
  expect tab.texts(css(".landing")) == ["West", "Far Quay"]
  expect tab.texts(css(".backup .profile text")).last() == "Far Quay"
}

test "a wider approach is drawn, and makes the same separation cheaper" {
  tab = open_with(strait())
  pages.choose_separation(tab, "50 km")
  before = digits(total(tab))
  tab.click("Landings")
  pages.set_approach(tab, 80)
  expect tab.count(css(".approach[r='80']")) == 2
  expect digits(total(tab)) < before
}

test "the line under the chart says what a cable would need where the pointer is" {
  var sea = strait()
  sea.protected = block(40, 5, 40, 5)
  sea.hazards = [hazard("Roads", :anchorage, block(50, 5, 50, 5))]
  tab = open_with(sea)
  readings = [5, 40, 50, 51].flat_map(x => {
    point_at(tab, x, 5)
    tab.texts(css(".sounding"))
  })

  expect readings == [
    "Land · No cable may cross it",
    "100 m · Protected · No cable may touch it",
    "100 m · Shelf, anchorage · Double armor, buried 3 m · $100,000 a km",
    "100 m · Shelf · Single armor, buried 1 m · $52,000 a km",
  ]
}

fn standing(tab: BrowserTab) -> (Text, Int) {
  settle()
  (verdict(tab)[0], digits(total(tab)))
}

test "a second landing solves Gullet Narrows, and adding or removing it is one step to undo" {
  set_time_limit(120s)
  tab = open_with(Example.narrows.chart())
  first = standing(tab)
  expect first == ("Not independent", 31_779_200)
  change_landings(tab, "Add a second landing at Kingsferry")
  solved = standing(tab)
  expect saved_chart(tab).second_finish == Landing { name: "Kingsferry 2", square: at(89, 42) }
  expect solved.0 == "Independent" and solved.1 < first.1
  expect tab.texts(css(".landing")) == ["Saltgate", "Kingsferry", "Kingsferry 2"]
  expect tab.count(css(".approach")) == 3
    and tab.count(css(".approach[cx='447.5'][cy='212.5']")) == 1

  tab.click("Undo")
  expect standing(tab) == first and tab.is_disabled("Undo")
  tab.click("Redo")
  expect standing(tab) == solved
  change_landings(tab, "Remove Kingsferry 2")
  expect standing(tab) == first and saved_chart(tab) == Example.narrows.chart()
  tab.click("Undo")
  expect standing(tab) == solved
}

test "a second landing outlasts a reload, a file, and a wait in the menu of seas" {
  set_time_limit(120s)
  tab = open_with(Example.narrows.chart())
  change_landings(tab, "Add a second landing at Kingsferry")
  (kept, solved) = (saved_chart(tab), standing(tab))
  tab.reload()
  expect standing(tab) == solved and tab.count(css(".landing")) == 3

  file = pages.save(tab, "This chart, to open later")
  open_sea(tab, "Open Water")
  expect tab.count(css(".landing")) == 2
  tab.reload()
  open_sea(tab, "Earlier chart 1: Gullet Narrows")
  expect saved_chart(tab) == kept and standing(tab) == solved

  open_sea(tab, "Open Water")
  pages.choose_file(tab, file)
  expect saved_chart(tab) == kept and standing(tab) == solved
}

test "both ends can have a second landing, and each can be renamed" {
  tab = open_with(Example.blank.chart())
  change_landings(tab, "Add a second landing at Westhaven")
  change_landings(tab, "Add a second landing at Eastwick")
  expect saved_chart(tab).second_start == Landing { name: "Westhaven 2", square: at(8, 21) }
  expect saved_chart(tab).second_finish == Landing { name: "Eastwick 2", square: at(85, 18) }
  for end in ["first", "second"] {
    for landing in ["first", "second"] {
      tab.type("Name of the {end} end's {landing} landing", "{end} {landing}")
      tab.press("enter")
    }
  }

  expect tab.texts(css(".landing"))
    == ["first first", "first second", "second first", "second second"]
  change_landings(tab, "Remove first second")
  expect tab.texts(css(".landing")) == ["first first", "second first", "second second"]
}

test "with no free shore, a notice says so, and there's nothing to undo" {
  var sea = double_strait()
  for end in End.all { sea.remove_second_landing(end) }
  fixtures.close_shores(edit sea, [at(10, 20), at(85, 20)])
  tab = open_with(sea)
  change_landings(tab, "Add a second landing at {each("West", "East")}")
  expect tab.has_text(css(".toast"), "There's no free shore for a second landing")
  expect saved_chart(tab) == sea and tab.is_disabled("Undo")
}

test "a double-click adds a second landing, and doesn't take it away again" {
  tab = open_with(strait())
  tab.click("Landings")
  tab.double_click("Add a second landing at West")
  expect tab.count(css(".landing")) == 3
}

test "the settings of four landings fit a phone" {
  tab = open_with(double_strait())
  tab.click("Landings")
  tab.resize(390, 800)
  expect not tab.overflows_horizontally(css("html, .settings, .landings"))
}
