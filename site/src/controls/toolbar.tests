import test_tabs { css }
import ../pages { digits, open_with, point_at, settle }
import ../rules/fixtures { at, block, hazard, strait }

with test_tabs

test "a landing's new name is on the chart and the profiles" {
  tab = open_with(strait())
  tab.click("Landings")
  tab.type("Second landing's name", "Far Quay")
  tab.press("enter")
  expect tab.texts(css(".landing")) == ["West", "Far Quay"]
  expect tab.texts(css(".backup .profile text")).last() == "Far Quay"
}

test "a wider approach is drawn, and makes the same separation cheaper" {
  tab = open_with(strait())
  pages.choose_separation(tab, "50 km")
  before = digits(tab.texts(css(".sum dd"))[1])
  tab.click("Landings")
  tab.type("Shore approach", "80")
  tab.press("tab")
  settle()
  expect tab.count(css(".approach[r='80']")) == 2
  expect digits(tab.texts(css(".sum dd"))[1]) < before
}

test "landings that are close together get no credit for separation" {
  var sea = strait()
  sea.finish.square = at(10, 34)
  tab = open_with(sea)
  expect tab.texts(css(".apart.warning"))[0].starts_with("The landings are too close")
}

test "the line under the chart says what a cable would need where the pointer is" {
  var sea = strait()
  sea.protected = block(40, 5, 40, 5)
  sea.hazards = [hazard("Roads", :anchorage, block(50, 5, 50, 5))]
  tab = open_with(sea)
  readings = [5, 40, 50, 51].flat_map(x => {
    point_at(tab, x, 5)
    tab.texts(css(".sounding"))
  })

  expect readings == [
    "Land · No cable may cross it",
    "100 m · Protected · No cable may touch it",
    "100 m · Shelf, anchorage · Double armor, buried 3 m · $100,000 a km",
    "100 m · Shelf · Single armor, buried 1 m · $52,000 a km",
  ]
}
