import json
import test_tabs { BrowserTab, css }
import ../pages {
  choose_file, digits, open_example, open_with, save, saved_chart, settle, show_sections, verdict,
}
import ../rules/fixtures { at, block, double_strait, hazard, slant }
import ../rules/chart

with test_tabs

fn chosen(tab: BrowserTab) -> List<Text> { tab.texts(css(".unit-switch [aria-pressed=true]")) }

fn figures(tab: BrowserTab) -> List<Text> { tab.texts(css(".figures dd")) }

fn cells(tab: BrowserTab, role: Str, column: Str) -> List<Text> {
  tab.texts(css(".schedule.{role} td.{column}"))
}

fn tips(tab: BrowserTab, role: Str) -> List<Text> {
  List.filled_by(
    tab.count(css(".{role} .band")),
    i => tab.name_of(css(".{role} .band:nth-of-type({i + 1})")),
  )
}

test "the switch starts at km, gives both routes in miles, and goes back" {
  tab = open_with(double_strait())
  in_km = tab.screen()
  expect chosen(tab) == ["km"]
  expect figures(tab)
    == ["375.0 km", "$19,500,000", "375.0 km", "$19,500,000", "750.0 km", "$39,000,000"]

  tab.click("NM")
  expect chosen(tab) == ["NM"]
  expect figures(tab)
    == ["202.5 NM", "$19,500,000", "202.5 NM", "$19,500,000", "405.0 NM", "$39,000,000"]
  for role in ["main", "backup"] {
    for detail in ["Section by section", "By cable type"] {
      pages.show_table(tab, role, detail)
      expect cells(tab, role, "length") + cells(tab, role, "price") == ["202.5 NM", "$19,500,000"]
      expect tab.texts(css(".{role} .total span")) == ["Total", "202.5 NM", "$19,500,000"]
    }
  }

  tab.click("km")
  expect tab.screen() == in_km
}

test "the switch works from the keyboard" {
  tab = open_with(double_strait())
  tab.focus("km")
  tab.press("tab")
  tab.press("space")
  expect chosen(tab) == ["NM"] and tab.is_focused("NM")
  tab.press("shift+tab")
  tab.press("enter")
  expect chosen(tab) == ["km"]
}

test "the gaps stay in kilometers" {
  var sea = double_strait()
  sea.second_finish = chart.Landing { name: "East 2", square: at(85, 32) }
  tab = open_with(sea)
  for unit in ["km", "NM"] {
    tab.click(unit)
    expect tab.texts(css(".apart, .landfall")) == [
      "Offshore, these stay at least 70 km apart.",
      "Near West and West 2, the cables stay at least 95 km apart.",
      "Near East and East 2, the cables stay at least 55 km apart.",
    ]
  }

  expect figures(tab)
    == ["202.5 NM", "$19,500,000", "207.7 NM", "$19,999,200", "410.2 NM", "$39,499,200"]
}

test "the Slant's tables and tips are in miles" {
  role = each("main", "backup")
  tab = open_with(slant())
  tab.click("NM")
  expect tab.texts(css(".figures .{role} dd")) == ["149.5 NM", "$15,073,300"]
  expect tab.texts(css(".schedule.{role} td")) == [
    "Single armor", "Buried 1 m", "130.3 NM", "$12,552,800",
    "Double armor", "Buried 1 m", "19.2 NM", "$2,520,500",
  ]
  show_sections(tab, role)
  expect cells(tab, role, "from") == ["0.0 NM", "36.4 NM", "55.6 NM"]
  expect cells(tab, role, "length") == ["36.4 NM", "19.2 NM", "93.9 NM"]
  expect tips(tab, role) == [
    "Single armor, buried 1 m, for 36.4 NM",
    "Double armor, buried 1 m, for 19.2 NM",
    "Single armor, buried 1 m, for 93.9 NM",
  ]
}

// Each route is 149.51 NM. Its 19 sections, each to the nearest tenth, would come to 149.2.
test "miles that wouldn't add up if each were rounded alone agree in both tables and the tips" {
  var sea = slant()
  for x in 12..48 by 4 { sea.hazards[0].area.add_all(block(x, 0, x, 59)) }
  for square in block(21, 0, 23, 59) { sea.hazards[0].area.swap_remove(square) }
  tab = open_with(sea)
  tab.click("NM")
  expect cells(tab, "main", "length") == ["115.0 NM", "34.5 NM"]
  show_sections(tab, "main")
  shown = cells(tab, "main", "length").map(it => digits(it))
  expect shown.size == 19 and shown.sum() == 1495
  expect List.filled_by(9, i => shown[2 * i + 1]).sum() == 345
  expect cells(tab, "main", "from").map(it => digits(it))
    == List.filled_by(19, i => shown[..i].sum())
  expect tips(tab, "main").map(it => digits(it.cut_last(',').1 else "")) == shown
}

// Each route is 376.2 km, or 203.13 NM, so the two together are nearer 406.3.
test "Both is the sum of the two routes as they're shown" {
  var sea = double_strait()
  sea.finish.square = at(85, 21)
  sea.second_finish = chart.Landing { name: "East 2", square: at(85, 41) }
  tab = open_with(sea)
  tab.click("NM")
  expect tab.texts(css(".figures dt + dd")) == ["203.1 NM", "203.1 NM", "406.2 NM"]
}

test "the unit changes nothing but the routes' lengths" {
  tab = open_example()
  tab.click(each("Landslide", "Landings", "Guide"))
  words = css("#chart text, .chart-room output, .headline, .apart, .rung, .price, .guide td")
  (before, lines) = (tab.texts(words), drawn_lines(tab))
  tab.store(:local, "unit", json.encode(Unit.nm))
  expect figures(tab)[0].ends_with(" NM")
  expect tab.texts(words) == before and drawn_lines(tab) == lines
}

fn drawn_lines(tab: BrowserTab) -> List<Text?> {
  ["main", "backup"].map(role => tab.attribute(css(".{role} .core"), "points"))
}

test "the unit is kept in the browser, and isn't part of the chart or an Undo step" {
  tab = open_with(double_strait())
  file = save(tab, "This chart, to open later")
  tab.click("NM")
  expect tab.is_disabled("Undo") and save(tab, "This chart, to open later") == file
  tab.reload()
  settle()
  expect chosen(tab) == ["NM"] and figures(tab)[0] == "202.5 NM"
  choose_file(tab, json.encode(slant()))
  expect chosen(tab) == ["NM"] and figures(tab)[0] == "149.5 NM"
}

test "a kept unit that can't be read gives way to km, and leaves the chart alone" {
  set_time_limit(120s)
  tab = open_with(double_strait())
  tab.click("NM")
  tab.store(:local, "unit", each("", "\{nonsense", `"fathoms"`, "7", "null"))
  tab.reload()
  settle()
  expect chosen(tab) == ["km"] and figures(tab)[0] == "375.0 km"
  expect saved_chart(tab) == double_strait() and tab.count(css(".notice")) == 0
  tab.click("NM")
  expect figures(tab)[0] == "202.5 NM"
}

test "the unit outlasts a chart with no route, and Undo" {
  tab = open_with(double_strait())
  tab.click("NM")
  tab.click("Protect")
  pages.drag(tab, (47, 0), (47, 59))
  expect verdict(tab)[0] == "No route" and chosen(tab) == ["NM"]
  tab.press_in("NM", "ctrl+z")
  settle()
  expect figures(tab)[0] == "202.5 NM" and figures(tab)[2] == "202.5 NM"
}
