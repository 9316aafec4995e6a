import test_tabs { BrowserTab, css }
import ../pages { open_with }
import ../rules/chart
import ../rules/fixtures { block, hazard, strait }

with test_tabs

// The main route has to cross North, the backup South, and both Rift.
fn open_hazardous_strait() -> BrowserTab {
  var sea = strait()
  sea.hazards = [
    hazard("Aside", :anchorage, block(30, 0, 35, 3)),
    hazard("North", :trawling, block(47, 0, 48, 50)),
    hazard("South", :landslide, block(47, 51, 48, 59)),
    hazard("Rift", :fault, block(60, 0, 60, 59)),
  ]
  open_with(sea)
}

// How many of the main and the backup are drawn as cut, and then as carrying traffic.
fn drawn(tab: BrowserTab) -> List<Int> {
  [".main.cut", ".backup.cut", ".traffic.main", ".traffic.backup"].map(it => tab.count(css(it)))
}

test "an accident cuts just the routes that touch its hazard" {
  tab = open_hazardous_strait()
  tab.click("Stage an accident at Aside")
  expect tab.texts(css(".bulletin p"))
    == ["A ship drags its anchor at Aside. Neither cable is harmed."]
  expect drawn(tab) == [0, 0, 1, 0] and tab.count(css(".break")) == 0
  tab.click("Stage an accident at North")
  expect tab.has_text(css(".bulletin"), "The main cable is cut, and the backup takes the traffic.")
  expect drawn(tab) == [1, 0, 0, 1] and tab.count(css(".break")) == 1
  tab.click("Stage an accident at South")
  expect tab.has_text(css(".bulletin"), "The backup is cut, and the main cable carries on.")
  expect drawn(tab) == [0, 1, 1, 0] and tab.count(css(".break")) == 1
  tab.click("Stage an accident at Rift")
  expect tab.has_text(css(".bulletin"), "Both cables are cut.")
  expect drawn(tab) == [1, 1, 0, 0] and tab.count(css(".break")) == 2
}

test "there's a bead wherever a route touches a hazard" {
  tab = open_hazardous_strait()
  expect chart.HazardKind.all.map(kind => tab.count(css(".contact.kind-{kind.name}")))
    == [0, 1, 1, 2]
  x = tab.attribute(css(".contact.kind-landslide"), "cx")?.to_float() else 0.0
  y = tab.attribute(css(".contact.kind-landslide"), "cy")?.to_float() else 0.0
  expect 235.0 <= x <= 245.0 and y >= 255.0
}

test "an accident ends at its button, at Escape, at a second press, or when the chart changes" {
  tab = open_hazardous_strait()
  for ending in ["End the accident", "escape", "Stage an accident at North", "Remove Aside"] {
    tab.click("Stage an accident at North")
    expect tab.count(css(".bulletin")) == 1
    if ending == "escape" { tab.press(ending) } else { tab.click(ending) }
    expect tab.count(css(".bulletin")) == 0 and drawn(tab) == [0, 0, 0, 0]
  }
}
