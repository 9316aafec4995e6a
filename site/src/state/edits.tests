import test_tabs { BrowserTab, css }
import ../pages { drag, enter_name, names, open_with, saved_chart, verdict }
import ../seas/examples { Example }

with test_tabs

// One landslide from edge to edge, in two strokes that overlap.
fn paint_two_slides() -> BrowserTab {
  tab = open_with(Example.blank.chart())
  drag(tab, (48, 0), (48, 32))
  drag(tab, (48, 59), (48, 28))
  tab
}

test "two strokes that are given one name are one hazard, until one Undo parts them" {
  tab = paint_two_slides()
  apart = saved_chart(tab)
  expect verdict(tab)[0] == "Independent"
  enter_name(tab, "Gannet Slide", "Petrel Slide")
  expect verdict(tab) == ["Not independent", "Petrel Slide could cut both routes."]
  expect names(tab) == ["Petrel Slide"]
  expect tab.has_text(css(".toast"), "Joined two hazards into one, Petrel Slide.")
  tab.click("Undo")
  expect names(tab) == ["Petrel Slide", "Gannet Slide"] and saved_chart(tab) == apart
}
