import test_tabs { css }
import ../pages { open_with }
import ../rules/fixtures { block, hazard, strait }

with test_tabs

test "each hazard says which routes it touches, and the shared ones come first, with advice" {
  var sea = strait()
  sea.hazards = [
    hazard("Aside", :trawling, block(30, 0, 35, 3)),
    hazard("North", :trawling, block(47, 0, 48, 50)),
    hazard("Rift", :fault, block(60, 0, 60, 59)),
    hazard("South", :trawling, block(47, 51, 48, 59)),
    hazard("Harbor", :anchorage, block(85, 30, 85, 30)),
  ]
  tab = open_with(sea)
  expect tab.texts(css(".hazard-name")) == ["Rift", "Harbor", "Aside", "North", "South"]
  expect tab.texts(css(".exposure"))
    == ["Touches both", "Touches both", "Clear", "Main only", "Backup only"]
  expect tab.texts(css(".advice"))
    == ["No route between these landings can avoid it.", "It covers East. Try moving that landing."]
}
