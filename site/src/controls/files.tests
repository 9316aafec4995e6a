import test_tabs { css }
import ../pages { choose_file, digits, open_example, open_with, save, saved_chart }
import ../rules/fixtures { block, hazard, strait }

with test_tabs

test "a saved chart opens as it was" {
  var sea = strait()
  sea.protected = block(20, 20, 22, 22)
  sea.hazards = [hazard("Rift", :fault, block(60, 0, 60, 59))]
  tab = open_with(sea)
  text = save(tab, "This chart, to open later")
  tab.click("Remove Rift")
  choose_file(tab, text)
  expect saved_chart(tab) == sea
}

test "a file that isn't a whole chart is turned down" {
  tab = open_with(strait())
  good = json.encode(strait())
  choose_file(tab, each("", "hello", good.replace("[-50,", "["), good.replace(`"x":85`, `"x":96`)))
  expect tab.has_text(css(".toast"), "That file isn't a chart")
  expect saved_chart(tab) == strait() and tab.is_disabled("Undo")
}

test "the CSV has the sections of both routes, and they add up to the figures on the page" {
  tab = open_example()
  lines = save(tab, "The cable sections, as CSV").lines().map(line => Text(line))
  expect lines[1].starts_with("Main,0.0,Shelf,,Single armor,Buried 1 m,")
  expect lines.any(line => line.contains(",Deep water,Fault,Single armor,Not buried,"))
  for role in Role.all {
    rows = lines.filter(line => line.starts_with(role.label))
    sums = [6, 7].map(column => rows.sum(row => digits(row.split(',').list()[column])))
    expect sums == tab.texts(css(".figures .{role.name} dd")).map(text => digits(text))
  }
}

test "each line of the CSV says where its section begins, and gives its ground, cable and price" {
  var sea = strait()
  sea.protected = block(10, 0, 85, 59)
  for square in block(10, 30, 85, 30) { sea.protected.swap_remove(square) }
  sea.hazards = [hazard("Roads", :anchorage, block(60, 30, 61, 30))]
  sections = [
    "0.0,Shelf,,Single armor,Buried 1 m,247.5,12870000",
    "247.5,Shelf,Anchorage,Double armor,Buried 3 m,10.0,1000000",
    "257.5,Shelf,,Single armor,Buried 1 m,117.5,6110000",
  ]
  expect save(open_with(sea), "The cable sections, as CSV")
    == "Route,From (km),Terrain,Hazard,Cable,Burial,Length (km),Price ($)\n"
      + sections.map(it => "Main,{it}\n").join("")
      + sections.map(it => "Backup,{it}\n").join("")
}
