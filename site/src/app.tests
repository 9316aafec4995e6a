import test_tabs { css }
import ./pages { open_example, open_with, verdict }
import ./rules/fixtures { block, corridor, hazard, strait }

with test_tabs

test "the page opens on an example sea, with an independent pair" {
  tab = open_example()
  expect tab.attribute(css("#chart"), "aria-label") == "The Marrow Sea"
  expect verdict(tab) == ["Independent", "No single painted hazard touches both routes."]
  expect tab.count(css(".core")) == 2 and tab.count(css("path.hazard")) == 5
}

test "hazards that touch both routes are named, and marked on the chart" {
  var sea = strait()
  sea.hazards = [
    hazard("Rift", :fault, block(47, 0, 47, 59)),
    hazard("Aside", :trawling, block(30, 0, 35, 3)),
    hazard("Harbor", :anchorage, block(10, 30, 10, 30)),
  ]
  tab = open_with(sea)
  expect verdict(tab) == ["Not independent", "Rift and Harbor could each cut both routes."]
  expect tab.count(css(".shared")) == 2 and tab.count(css(".shared.kind-trawling")) == 0
}

// With one channel a square wide, there's only one way to go.
test "the figures and the line are those of the route, and a narrow channel is owned up to" {
  tab = open_with(corridor())
  expect tab.texts(css(".figures dd"))
    == ["375.0 km", "$19,500,000", "375.0 km", "$19,500,000", "750.0 km", "$39,000,000"]
  expect tab.attribute(css(".main .core"), "points")
    == List.filled_by(76, i => "{52 + 5 * i}.5 152.5").join(" ")
  expect tab.texts(css(".apart"))
    == ["No pair 20 km apart was found. These run side by side in places, even offshore."]
}

test "on a phone, nothing spills off the side, and the tables of cable types fit" {
  tab = open_example()
  tab.resize(375, 800)
  expect not tab.overflows_horizontally(css("html"))
  expect not tab.overflows_horizontally(css(".main .data-table"))
}

test "a damaged saved chart gives way to the example" {
  tab = pages.open_with_stored("chart", `{"name":"Torn","depths":[1,2,3]}`)
  expect tab.texts(css(".sea-name")) == ["The Marrow Sea"] and verdict(tab)[0] == "Independent"
}

test "nothing breaks under random use" {
  set_time_limit(180s)
  open_example().run_random_steps(60)
}

test "nothing breaks under random use of a chart with second landings" {
  set_time_limit(180s)
  tab = open_with(fixtures.double_strait())
  tab.click("Landings")
  tab.run_random_steps(40)
}
