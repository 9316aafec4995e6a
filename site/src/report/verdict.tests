import json
import test_tabs { BrowserTab, css }
import ../pages {
  choose_file, choose_separation, enter_name, names, open_example, open_with, verdict,
}
import ../rules/chart { HazardKind }
import ../rules/fixtures { at, block, hazard, strait }
import ../seas/examples { Example }

with test_tabs

fn open_three_in_a_line(middle: HazardKind) -> BrowserTab {
  var sea = Example.blank.chart()
  sea.protected = block(48, 20, 48, 39)
  sea.hazards = [
    hazard("North", :landslide, block(48, 0, 48, 19)),
    hazard("Middle", middle, block(48, 20, 48, 39)),
    hazard("South", :landslide, block(48, 40, 48, 59)),
  ]
  tab = open_example()
  choose_file(tab, json.encode(sea))
  tab
}

test "two landslides that meet through a third get a warning" {
  tab = open_three_in_a_line(:landslide)
  expect verdict(tab)[0] == "Independent"
  expect tab.texts(css(".exposure")) == ["Backup only", "Clear", "Main only"]
  expect tab.texts(css(".meeting")) == [
    "South, on the main route, meets North, on the backup. If they're really one hazard, "
      + "giving them one name joins them.",
  ]
}

test "they don't meet through a fault, and a fault with one of their names joins nothing" {
  tab = open_three_in_a_line(:fault)
  expect verdict(tab)[0] == "Independent" and tab.count(css(".meeting")) == 0
  enter_name(tab, "Middle", "North")
  expect names(tab) == ["North", "North", "South"] and verdict(tab)[0] == "Independent"
}

test "one warning names all that meet, even if another hazard is shared" {
  var sea = strait()
  sea.hazards = [
    hazard("North", :trawling, block(47, 0, 47, 50)),
    hazard("South", :trawling, block(47, 51, 48, 59)),
    hazard("Outer", :trawling, block(48, 0, 48, 50)),
    hazard("Rift", :fault, block(60, 0, 60, 59)),
  ]
  tab = open_with(sea)
  expect verdict(tab)[0] == "Not independent"
  expect tab.texts(css(".meeting")).map(it => Text(it.cut('.').0))
    == ["North and Outer, on the main route, meet South, on the backup"]
}

fn set_approach(tab: BrowserTab, km: Int) {
  tab.type("Shore approach", "{km}")
  tab.press("tab")
  pages.settle()
}

fn has_pair_and_no_hint(tab: BrowserTab) -> Bool {
  tab.has_text(css(".apart"), "Offshore, these stay")
    and tab.count(css(".apart.warning, .hint")) == 0
}

test "a separation of twice the approach that isn't found suggests a larger approach" {
  tab = open_with(Chart { ..Example.blank.chart(), approach_km: 20 })
  choose_separation(tab, "40 km")
  expect tab.has_text(css(".apart"), "No pair 40 km apart was found.")
  expect tab.texts(css(".hint")).size == 1
  expect tab.has_text(css(".hint"), "Try a larger approach. The approach is set under Landings.")
  choose_separation(tab, "30 km")
  expect has_pair_and_no_hint(tab)
}

test "circles that overlap suggest a smaller approach, or moving a landing" {
  set_time_limit(120s)
  tab = open_with(Example.blank.chart())
  tab.click("Landings")
  finish = Example.blank.chart().finish.square
  pages.drag(tab, (finish.x, finish.y), (10, 45))
  expect tab.texts(css(".rung:nth-of-type(3) .price")) == ["no pair found"]
  expect tab.texts(css(".hint")) == [
    "The approach circles overlap. Try moving a landing, or a smaller approach. "
      + "The approach is set under Landings.",
  ]
  set_approach(tab, 30)
  expect has_pair_and_no_hint(tab)
}

// What's suggested when the landings are this far apart.
fn suggestion(landings_km: Int, approach_km: ApproachKm, wanted_km: u8) -> Text {
  var sea = Chart { ..strait(), approach_km }
  sea.finish.square = at(10, 30 + landings_km / 5)
  words = hint(sea, wanted_km) else return "nothing"
  if not words.contains("set under Landings") { panic("it doesn't say where") }
  ["moving", "smaller", "larger"].filter(it => words.contains(it)).join(" ")
}

test suggestion {
  75, 40, 20  => "moving smaller"
  80, 40, 20  => "nothing"
  45, 25, 60  => "moving smaller"
  35, 20, 60  => "moving"
  40, 20, 40  => "larger"
  140, 25, 40 => "nothing"
  140, 25, 50 => "larger"
}

test "there's no hint for a separation that's found, or for a sea with no route" {
  var sea = strait()
  sea.finish.square = at(10, 34)
  tab = open_with(sea)
  expect tab.count(css(".hint")) == 1
  choose_separation(tab, "Any gap")
  expect tab.count(css(".hint")) == 0
  choose_separation(tab, "20 km")
  sea.protected = block(10, 32, 85, 32)
  choose_file(tab, json.encode(sea))
  expect verdict(tab)[0] == "No route" and tab.count(css(".hint")) == 0
}
