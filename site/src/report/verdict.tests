import json
import test_tabs { BrowserTab, css }
import ../pages { choose_file, enter_name, names, open_example, open_with, verdict }
import ../rules/chart { HazardKind }
import ../rules/fixtures { block, hazard, strait }
import ../seas/examples { Example }

with test_tabs

fn open_three_in_a_line(middle: HazardKind) -> BrowserTab {
  var sea = Example.blank.chart()
  sea.protected = block(48, 20, 48, 39)
  sea.hazards = [
    hazard("North", :landslide, block(48, 0, 48, 19)),
    hazard("Middle", middle, block(48, 20, 48, 39)),
    hazard("South", :landslide, block(48, 40, 48, 59)),
  ]
  tab = open_example()
  choose_file(tab, json.encode(sea))
  tab
}

test "two landslides that meet through a third get a warning" {
  tab = open_three_in_a_line(:landslide)
  expect verdict(tab)[0] == "Independent"
  expect tab.texts(css(".exposure")) == ["Backup only", "Clear", "Main only"]
  expect tab.texts(css(".meeting")) == [
    "South, on the main route, meets North, on the backup. If they're really one hazard, "
      + "giving them one name joins them.",
  ]
}

test "they don't meet through a fault, and a fault with one of their names joins nothing" {
  tab = open_three_in_a_line(:fault)
  expect verdict(tab)[0] == "Independent" and tab.count(css(".meeting")) == 0
  enter_name(tab, "Middle", "North")
  expect names(tab) == ["North", "North", "South"] and verdict(tab)[0] == "Independent"
}

test "one warning names all that meet, even if another hazard is shared" {
  var sea = strait()
  sea.hazards = [
    hazard("North", :trawling, block(47, 0, 47, 50)),
    hazard("South", :trawling, block(47, 51, 48, 59)),
    hazard("Outer", :trawling, block(48, 0, 48, 50)),
    hazard("Rift", :fault, block(60, 0, 60, 59)),
  ]
  tab = open_with(sea)
  expect verdict(tab)[0] == "Not independent"
  expect tab.texts(css(".meeting")).map(it => Text(it.cut('.').0))
    == ["North and Outer, on the main route, meet South, on the backup"]
}
