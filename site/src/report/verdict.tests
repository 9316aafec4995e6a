import json
import test_tabs { BrowserTab, css }
import ../geometry
import ../pages {
  choose_file, choose_separation, enter_name, names, open_example, open_with, set_approach, total,
  verdict,
}
import ../rules/chart { ApproachKm, HazardKind }
import ../rules/fixtures { at, block, double_strait, hazard, narrow, set_depth, strait }
import ../seas/examples { Example }

with test_tabs

test "the verdict looks good only while the pair is independent" {
  tab = open_with(fixtures.pinched_strait())
  expect tab.attribute(css(".headline"), "class") == "headline good"
  choose_separation(tab, "40 km")
  expect tab.attribute(css(".headline"), "class") == "headline bad"
}

fn open_three_in_a_line(middle: HazardKind) -> BrowserTab {
  var sea = Example.blank.chart()
  sea.protected = block(48, 20, 48, 39)
  sea.hazards = [
    hazard("North", :landslide, block(48, 0, 48, 19)),
    hazard("Middle", middle, block(48, 20, 48, 39)),
    hazard("South", :landslide, block(48, 40, 48, 59)),
  ]
  tab = open_example()
  choose_file(tab, json.encode(sea))
  tab
}

test "two landslides that meet through a third get a warning" {
  tab = open_three_in_a_line(:landslide)
  expect verdict(tab)[0] == "Independent"
  expect tab.texts(css(".exposure")) == ["Backup only", "Clear", "Main only"]
  expect tab.texts(css(".meeting")) == [
    "South, on the main route, meets North, on the backup. If they're really one hazard, "
      + "giving them one name joins them.",
  ]
}

test "they don't meet through a fault, and a fault with one of their names joins nothing" {
  tab = open_three_in_a_line(:fault)
  expect verdict(tab)[0] == "Independent" and tab.count(css(".meeting")) == 0
  enter_name(tab, "Middle", "North")
  expect names(tab) == ["North", "North", "South"] and verdict(tab)[0] == "Independent"
}

test "one warning names all that meet, even if another hazard is shared" {
  var sea = strait()
  sea.hazards = [
    hazard("North", :trawling, block(47, 0, 47, 50)),
    hazard("South", :trawling, block(47, 51, 48, 59)),
    hazard("Outer", :trawling, block(48, 0, 48, 50)),
    hazard("Rift", :fault, block(60, 0, 60, 59)),
  ]
  tab = open_with(sea)
  expect verdict(tab)[0] == "Not independent"
  expect tab.texts(css(".meeting")).map(it => Text(it.cut('.').0))
    == ["North and Outer, on the main route, meet South, on the backup"]
}

fn has_pair_and_no_hint(tab: BrowserTab) -> Bool {
  tab.has_text(css(".apart"), "Offshore, these stay")
    and tab.count(css(".apart.warning, .hint")) == 0
}

test "a separation of twice the approach that isn't found suggests a larger approach" {
  tab = open_with(Chart { ..Example.blank.chart(), approach_km: 20 })
  choose_separation(tab, "40 km")
  expect tab.has_text(css(".apart"), "No pair 40 km apart was found.")
  expect tab.texts(css(".hint")).size == 1
  expect tab.has_text(css(".hint"), "Try a larger approach. The approach is set under Landings.")
  choose_separation(tab, "30 km")
  expect has_pair_and_no_hint(tab)
}

test "circles that overlap suggest a smaller approach, or moving a landing" {
  set_time_limit(120s)
  tab = open_with(Example.blank.chart())
  tab.click("Landings")
  finish = Example.blank.chart().finish.square
  pages.drag(tab, (finish.x, finish.y), (10, 45))
  expect tab.texts(css(".rung:nth-of-type(3) .price")) == ["no pair found"]
  expect tab.texts(css(".hint")) == [
    "The approach circles overlap. Try moving a landing, or a smaller approach. "
      + "The approach is set under Landings.",
  ]
  set_approach(tab, 30)
  expect has_pair_and_no_hint(tab)
}

// What's suggested when the landings are this far apart.
fn suggestion(landings_km: Int, approach_km: ApproachKm, wanted_km: u8) -> Text {
  var sea = Chart { ..strait(), approach_km }
  sea.finish.square = at(10, 30 + landings_km / 5)
  words = hint(sea, wanted_km) else return "nothing"
  if not words.contains("set under Landings") { panic("it doesn't say where") }
  ["moving", "smaller", "larger"].filter(it => words.contains(it)).join(" ")
}

test suggestion {
  75, 40, 20  => "moving smaller"
  80, 40, 20  => "nothing"
  45, 25, 60  => "moving smaller"
  35, 20, 60  => "moving"
  40, 20, 40  => "larger"
  140, 25, 40 => "nothing"
  140, 25, 50 => "larger"
}

test "there's no hint for a separation that's found, or for a sea with no route" {
  var sea = strait()
  sea.finish.square = at(10, 34)
  tab = open_with(sea)
  expect tab.count(css(".hint")) == 1
  choose_separation(tab, "Any gap")
  expect tab.count(css(".hint")) == 0
  choose_separation(tab, "20 km")
  sea.protected = block(10, 32, 85, 32)
  choose_file(tab, json.encode(sea))
  expect verdict(tab)[0] == "No route" and tab.count(css(".hint")) == 0
}

test "with two landings at each end, the cables run straight, and each end says how far apart" {
  var sea = double_strait()
  if each(false, true) {
    sea.finish.square = at(85, 40)
    sea.second_finish = chart.Landing { name: "East 2", square: at(85, 20) }
    sea.protected = block(0, 30, 95, 30)
  }

  tab = open_with(sea)
  expect tab.texts(css(".figures dd"))
    == ["375.0 km", "$19,500,000", "375.0 km", "$19,500,000", "750.0 km", "$39,000,000"]
  expect tab.texts(css(".rung .price")).count(it => it == "same price") == 6
  expect tab.texts(css(".apart, .landfall")) == [
    "Offshore, these stay at least 95 km apart.",
    "Near West and West 2, the cables stay at least 95 km apart.",
    "Near East and East 2, the cables stay at least 95 km apart.",
  ]
  expect tab.count(css(".verdict .warning")) == 0
}

test "the ends get their lines only while the chart has a second landing" {
  tab = open_with(Example.narrows.chart())
  expect tab.count(css(".landfall")) == 0
  pages.change_landings(tab, "Add a second landing at Kingsferry")
  lines = tab.texts(css(".landfall"))
  expect lines.size == 2 and lines[0] == "Both cables share the landing at Saltgate."
  expect lines[1].starts_with("Near Kingsferry and Kingsferry 2, the cables stay at least")
}

// This is README.md's example.
test "a second landing makes Gullet Narrows independent, and gets these lines in this order" {
  set_time_limit(120s)
  tab = open_example()
  pages.open_sea(tab, "Gullet Narrows")
  expect verdict(tab) == ["Not independent", "Kingsferry Roads could cut both routes."]
  expect total(tab) == "$31,779,200"
  pages.change_landings(tab, "Add a second landing at Kingsferry")
  expect verdict(tab)[0] == "Independent" and total(tab) == "$29,511,000"
  expect tab.texts(css(".figures ~ p")) == [
    "Offshore, these stay at least 25 km apart.",
    "At the edge of an approach, they stay at least 15 km apart.",
    "Both cables share the landing at Saltgate.",
    "Near Kingsferry and Kingsferry 2, the cables stay at least 45 km apart.",
  ]
}

test "landings side by side get a warning, and their circles don't count as overlapping" {
  var sea = Chart { ..double_strait(), second_finish: none, approach_km: 20 }
  sea.move_landing(:second_start, at(10, 21))
  tab = open_with(sea)
  choose_separation(tab, "60 km")
  expect tab.has_text(css(".apart"), "No pair 60 km apart was found.")
  expect tab.has_text(css(".hint"), "Try a larger approach.")
  expect not tab.has_text(css(".verdict"), "overlap")
  expect tab.texts(css(".landfall.warning"))
    == ["Near West and West 2, the cables run side by side in places."]
}

test "a second landing's circle overlaps any of the other end's" {
  var sea = double_strait()
  expect hint(sea, 20) is none
  (moved, row) = (each(chart.Station.second_start, chart.Station.second_finish), each(5, 55))
  sea.move_landing(moved, at(if moved.end == :start { 85 } else { 10 }, row))
  expect hint(sea, 20)?.contains("overlap") == true
}

test "a sea with no way across says why, and draws no cable" {
  var sea = strait()
  sea.protected = block(47, 0, 47, 59)
  tab = open_with(sea)
  expect verdict(tab)[0] == "No route" and verdict(tab)[1].contains("every way from West to East")
  expect tab.count(css(".core")) == 0
}

test "a sea with no land says that there's no shore" {
  var sea = strait()
  set_depth(edit sea, block(0, 0, 95, 59), 100)
  expect verdict(open_with(sea))[1].starts_with("West has no open shore")
}

test "only the first landing that has no shore is named, unless the chart has a second landing" {
  tab = open_example()
  remedy = "no open shore to land on. Paint some land with water beside it."
  var sea = strait()
  sea.protected.add(at(85, 30))
  choose_file(tab, json.encode(sea))
  expect verdict(tab) == ["No route", "East has {remedy}"]
  sea.protected.add(at(10, 30))
  choose_file(tab, json.encode(sea))
  expect verdict(tab) == ["No route", "West has {remedy}"]
  sea.second_start = chart.Landing { name: "West 2", square: at(10, 40) }
  choose_file(tab, json.encode(sea))
  expect verdict(tab) == [
    "No route",
    "West, West 2 and East have no way to the other end. West and East have {remedy}",
  ]
}

test "if both ends land on one square, the first is said to have no shore" {
  var sea = strait()
  sea.finish.square = sea.start.square
  expect verdict(open_with(sea))[1].starts_with("West has no open shore")
}

test "a landing that's walled in is named alone, and the cables share the other only once it's gone" {
  var sea = double_strait()
  sea.protected = Set.of([at(84, 39), at(84, 40), at(84, 41), at(85, 39), at(85, 41)])
  tab = open_with(sea)
  expect verdict(tab) == [
    "No route",
    "East 2 has no way to the other end. Open a passage through the land or protected areas, or move a landing.",
  ]
  expect tab.count(css(".core, .landfall")) == 0
  pages.change_landings(tab, "Remove East 2")
  lines = [".main .core", ".backup .core"].map(
    it => pages.drawn_line(tab, it).map(point => point.square())
  )
  expect lines.map(it => it[0]) == [at(10, 20), at(10, 40)]
  expect lines.all(it => it.last() == at(85, 20))
}

test "every landing with no way across is named, and so is each that has no shore" {
  var sea = double_strait()
  sea.protected = block(47, 0, 47, 59)
  tab = open_with(sea)
  expect verdict(tab)[1].starts_with("West, West 2, East and East 2 have no way to the other end.")
  sea.protected = Set.of([at(10, 40), at(84, 20), at(85, 19), at(85, 21)])
  choose_file(tab, json.encode(sea))
  expect verdict(tab)[1]
    == "West 2 and East have no way to the other end. "
      + "West 2 has no open shore to land on. Paint some land with water beside it."
}

test "no pair that shares a landing is shown while the search catches up with a second one" {
  tab = open_with(strait())
  tab.click("Landings")
  tab.click("Add a second landing at East")
  expect verdict(tab) == ["Seeking routes…"] and tab.count(css(".core, .standing")) == 0
}

test "the gap that's printed is the pair's own, and is a warning only if it falls short" {
  tab = open_with(fixtures.two_corridors())
  expect tab.texts(css(".apart")) == ["Offshore, these stay at least 35 km apart."]
  expect tab.texts(css(".gap text")) == ["≥ 35 km"] and tab.count(css(".apart.warning")) == 0
  choose_separation(tab, "40 km")
  expect tab.texts(css(".apart.warning"))
    == ["No pair 40 km apart was found. Offshore, these stay at least 35 km apart."]
}

test "cables that stay inside the circles have a gap all the way, even with a fault between them" {
  tab = open_with(narrow())
  for is_painted in [false, true] {
    if is_painted {
      tab.click("Fault")
      pages.drag(tab, (38, 25), (54, 25))
    }

    expect tab.texts(css(".apart")) == ["These stay at least 145 km apart all the way."]
    expect tab.count(css(".verdict .warning, .hint")) == 0
  }
}

test "nothing keeps cables apart inside the circles once they share their landings" {
  tab = open_with(narrow(second_row: 20))
  expect tab.texts(css(".apart")) == ["These stay at least 45 km apart all the way."]
  for name in ["West 2", "East 2"] { pages.change_landings(tab, "Remove {name}") }
  expect tab.texts(css(".apart.warning")) == [
    "The landings are too close for both routes to leave the shore approaches, so nothing keeps them apart.",
  ]
}

test "a gap all the way that falls short of the separation is a warning" {
  var sea = narrow(second_row: 20)
  sea.protected = block(40, 0, 52, 9).union(block(40, 21, 52, 59))
  tab = open_with(sea)
  choose_separation(tab, "50 km")
  expect tab.texts(css(".apart.warning"))
    == ["No pair 50 km apart was found. These stay at least 45 km apart all the way."]
}

test "landings that are close together get no credit for separation" {
  var sea = strait()
  sea.finish.square = at(10, 34)
  tab = open_with(sea)
  expect tab.texts(css(".apart.warning"))[0].starts_with("The landings are too close")
}

fn gap_lines(tab: BrowserTab) -> List<Text> { tab.texts(css(".apart, .edge")) }

test "a cable offshore that's closer to the other inside a circle gets a line of its own" {
  set_time_limit(120s)
  tab = open_with(Example.blank.chart())
  tab.click("Protect")
  pages.drag(tab, (79, 41), (81, 27))
  choose_separation(tab, "40 km")
  expect total(tab) == "$22,397,600" and tab.count(css(".verdict .warning")) == 0
  expect gap_lines(tab) == [
    "Offshore, these stay at least 40 km apart.",
    "At the edge of an approach, they stay at least 10 km apart.",
  ]
}

test "the edge of an approach has a line only if its figure is less than the offshore one" {
  tab = open_example()
  expect gap_lines(tab) == [
    "Offshore, these stay at least 20 km apart.",
    "At the edge of an approach, they stay at least 14 km apart.",
  ]
  choose_separation(tab, "10 km")
  expect gap_lines(tab) == ["Offshore, these stay at least 10 km apart."]
}

test "the list of separations holds still when the line for the edge comes and goes" {
  tab = open_example()
  tab.resize(1400, 1000)
  before = tab.bounding_box(css("fieldset:has(.rung)"))
  choose_separation(tab, "10 km")
  expect tab.count(css(".edge")) == 0 and tab.bounding_box(css("fieldset:has(.rung)")) == before
}

test "cables that run side by side at the edge of an approach get a warning" {
  set_time_limit(120s)
  var sea = Chart { ..Example.narrows.chart(), approach_km: 80 }
  sea.move_landing(:start, at(22, 3))
  sea.move_landing(:finish, at(90, 2))
  tab = open_with(sea)
  choose_separation(tab, "60 km")
  expect total(tab) == "$37,443,500"
  expect tab.texts(css(".apart")) == ["Offshore, these stay at least 60 km apart."]
  expect tab.texts(css(".verdict .warning"))
    == ["At the edge of an approach, they run side by side in places."]
}

// This goes by the drawn lines and the printed words, and uses none of the rules' geometry.
test "no point that's offshore is nearer the other cable than the least figure that's printed" {
  set_time_limit(180s)
  var sea = Chart { ..each(Example.all).chart(), approach_km: each(30, 70) }
  if each(false, true) { _ = sea.add_second_landing(:finish) }
  tab = open_with(sea)
  landings = sea.landings().map(it => geometry.center(it.square))
  for separation in ["20 km", "50 km"] {
    choose_separation(tab, separation)
    least = gap_lines(tab)
        .map(it => it.cut_text("at least").1.map(km => pages.digits(km)) else 0)
        .min()
      else panic("there's no figure")
    lines = [".main .core", ".backup .core"].map(it => pages.samples(pages.drawn_line(tab, it)))
    for i, line in lines {
      offshore = line.filter(point => landings.all(it => it.distance(point) > F64(sea.approach_km)))
      expect offshore.count(a => lines[1 - i].any(b => a.distance(b) < F64(least))) == 0
    }
  }
}
