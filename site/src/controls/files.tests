import test_tabs { css }
import ../pages { choose_file, digits, open_example, open_with, save, saved_chart }
import ../rules/fixtures { block, corridor, detour, double_strait, hazard, judged, strait }

with test_tabs

test "a saved chart opens as it was" {
  var sea = strait()
  sea.protected = block(20, 20, 22, 22)
  sea.hazards = [hazard("Rift", :fault, block(60, 0, 60, 59))]
  tab = open_with(sea)
  text = save(tab, "This chart, to open later")
  tab.click("Remove Rift")
  choose_file(tab, text)
  expect saved_chart(tab) == sea
}

test "a file that isn't a whole chart is turned down" {
  tab = open_with(strait())
  good = json.encode(strait())
  choose_file(tab, each("", "hello", good.replace("[-50,", "["), good.replace(`"x":85`, `"x":96`)))
  expect tab.has_text(css(".toast"), "That file isn't a chart")
  expect saved_chart(tab) == strait() and tab.is_disabled("Undo")
}

test "the CSV has the sections of both routes, and they add up to the figures on the page" {
  tab = open_example()
  tab.click(each("km", "NM"))
  lines = save(tab, "The cable sections, as CSV").lines().map(line => Text(line))
  expect lines[1].starts_with("Main,0.0,Shelf,,Single armor,Buried 1 m,")
  expect lines.any(line => line.contains(",Deep water,Fault,Single armor,Not buried,"))
  for role in Role.all {
    rows = lines.filter(line => line.starts_with(role.label))
    sums = [6, 7].map(column => rows.sum(row => digits(row.split(',').list()[column])))
    expect sums == tab.texts(css(".figures .{role.name} dd")).map(text => digits(text))
  }
}

test "each line of the CSV says where its section begins, and gives its ground, cable and price" {
  var sea = corridor()
  sea.hazards = [hazard("Roads", :anchorage, block(60, 30, 61, 30))]
  sections = [
    "0.0,Shelf,,Single armor,Buried 1 m,247.5,12870000",
    "247.5,Shelf,Anchorage,Double armor,Buried 3 m,10.0,1000000",
    "257.5,Shelf,,Single armor,Buried 1 m,117.5,6110000",
  ]
  expect save(open_with(sea), "The cable sections, as CSV")
    == "Route,From (km),Terrain,Hazard,Cable,Burial,Length (km),Price ($),From landing,To landing\n"
      + sections.map(it => "Main,{it},West,East\n").join("")
      + sections.map(it => "Backup,{it},West,East\n").join("")
}

test "the CSV's lengths are in the chosen unit" {
  tab = open_with(fixtures.slant())
  tab.click("NM")
  in_miles = save(tab, "The cable sections, as CSV")
  expect in_miles.lines()[..4] == [
    "Route,From (NM),Terrain,Hazard,Cable,Burial,Length (NM),Price ($),From landing,To landing",
    "Main,0.0,Shelf,,Single armor,Buried 1 m,36.4,3510000,West,East",
    "Main,36.4,Shelf,Fault,Double armor,Buried 1 m,19.2,2520500,West,East",
    "Main,55.6,Shelf,,Single armor,Buried 1 m,93.9,9042800,West,East",
  ]
  tab.click("km")
  in_km = save(tab, "The cable sections, as CSV")
  expect in_km.lines()[2] == "Main,67.5,Shelf,Fault,Double armor,Buried 1 m,35.5,2520500,West,East"
}

test "the CSV's miles are those in the tables" {
  role = each(Role.all)
  tab = open_example()
  tab.click("NM")
  pages.show_sections(tab, role.name)
  rows = csv.rows(save(tab, "The cable sections, as CSV"), ',').filter(row => row[0] == role.label)
  expect rows.map(row => "{row[1]} NM") == tab.texts(css(".{role.name} td.from"))
  expect rows.map(row => "{row[6]} NM") == tab.texts(css(".{role.name} td.length"))
}

test "each route's heading, profile and lines of the CSV name its own landings" {
  var sea = double_strait()
  sea.hazards = [hazard("Rift", :fault, block(60, 0, 60, 30))]
  tab = open_with(sea)
  tab.click("Landings")
  cove = `Sandy Cove, "North"`
  for (field, name) in [("second end's second", cove), ("first end's first", "=1+1")] {
    tab.type("Name of the {field} landing", name)
    tab.press("enter")
  }

  // The cable from West crosses the fault, and so is the backup.
  expect tab.texts(css(".schedule h2 small")) == ["West 2 to {cove}", "=1+1 to East"]
  expect tab.texts(css(".profile .name")) == ["West 2", cove, "=1+1", "East"]
  rows = csv.rows(save(tab, "The cable sections, as CSV"), ',')
  expect rows.all(row => row.size == 10)
  expect rows.map(row => [row[0], row[8], row[9]].join("|"))
    == ["Route|From landing|To landing", "Main|West 2|{cove}"]
      + List<Text>.filled(3, "Backup|'=1+1|East")
}

fn csv_from(name: Str) -> Text {
  var sea = strait()
  sea.start.name = name
  sections_csv(judged(sea, detour(0), detour(3)), :km)
}

const awkward: List<Text> = [
  "=",
  "+",
  "-",
  "@",
  "'",
  `"`,
  ",",
  ";",
  "\t",
  "\r",
  "\n",
  " ",
  "A1",
  "é",
]

type Awkward = Int where 0 <= it < 14

test "any name reaches a spreadsheet whole, in one cell, and never as a formula" (
  parts: [Awkward; 3],
  rest: Text,
) {
  name = "{parts.map(it => awkward[it]).join("")}SUM(A1){rest}"
  rows = csv.rows(csv_from(name), ',')
  expect rows.size == 3
  for row in rows[1..] {
    expect row.size == 10 and csv.unescape_formula(row[8]) == name and row[9] == "East"
    expect row[8][0] is not '=' | '+' | '-' | '@' | '\t' | '\r'
  }
}

test "a spreadsheet won't turn a name into a number, or garble its letters" {
  expect csv.rows(csv_from("007"), ',')[1][8] == "'007"
  expect csv_from("Tromsø").starts_with("\u{feff}Route,") and csv_from("Oslo").starts_with("Route,")
}
