import test_tabs { BrowserTab, css }
import ../pages { drag, enter_name, names, open_with, saved_chart, total, verdict }
import ../rules/fixtures { at, block, hazard, strait }
import ../seas/examples { Example }

with test_tabs

// One landslide from edge to edge, in two strokes that overlap.
fn paint_two_slides() -> BrowserTab {
  tab = open_with(Example.blank.chart())
  drag(tab, (48, 0), (48, 32))
  drag(tab, (48, 59), (48, 28))
  tab
}

test "two strokes that are given one name are one hazard, until one Undo parts them" {
  set_time_limit(120s)
  tab = paint_two_slides()
  apart = saved_chart(tab)
  warnings = tab.texts(css(".meeting"))
  expect verdict(tab)[0] == "Independent" and warnings.size == 1
  expect tab.texts(css(".exposure")) == ["Backup only", "Main only"]
  expect warnings[0].starts_with(
    "Gannet Slide, on the main route, meets Petrel Slide, on the backup."
  )
  enter_name(tab, "Gannet Slide", "Petrel Slide")
  expect verdict(tab) == ["Not independent", "Petrel Slide could cut both routes."]
  expect names(tab) == ["Petrel Slide"] and tab.count(css(".meeting")) == 0
  expect tab.has_text(css(".toast"), "Joined two hazards into one, Petrel Slide.")
  tab.click("Undo")
  expect names(tab) == ["Petrel Slide", "Gannet Slide"] and saved_chart(tab) == apart
  pages.settle()
  expect tab.texts(css(".meeting")) == warnings
}

test "nothing joins while a name is being typed" {
  set_time_limit(120s)
  tab = paint_two_slides()
  tab.type("Name of Gannet Slide", "Petrel Slide")
  expect tab.count(css(".hazard-name")) == 2 and verdict(tab)[0] == "Independent"
  enter_name(tab, "Gannet Slide", "Petrel Slide 2")
  expect names(tab) == ["Petrel Slide", "Petrel Slide 2"] and tab.count(css(".toast")) == 0
}

// None of these is near a route.
fn open_four_slides() -> BrowserTab {
  var sea = strait()
  for i, name in ["A", "B", "C", "D"] {
    sea.hazards.push(hazard(name, :landslide, block(20 + 5 * i, 0, 20 + 5 * i, 0)))
  }

  open_with(sea)
}

test "twins are joined in the earlier one's place, whichever was renamed" {
  (renamed, typed, listed) = each(("C", "A", "A B D"), ("A", "C", "C B D"), ("C", " a ", "A B D"))
  tab = open_four_slides()
  enter_name(tab, renamed, typed)
  expect names(tab).join(" ") == listed
  expect saved_chart(tab).hazards[0].area == Set.of([at(20, 0), at(30, 0)])
}

test "names that differ in their inner spaces don't join, but those that differ in capitals do" {
  var sea = strait()
  sea.protected = block(47, 29, 47, 30)
  sea.hazards = [
    hazard("Tern Slide", :landslide, block(47, 0, 47, 28)),
    hazard("Other", :landslide, block(47, 31, 47, 59)),
  ]
  tab = open_with(sea)
  expect total(tab) == "$39,814,000"
  enter_name(tab, "Other", "Tern  Slide")
  expect names(tab) == ["Tern Slide", "Tern  Slide"]
  expect verdict(tab)[0] == "Independent" and total(tab) == "$39,814,000"
  tab.type(css("li:nth-child(2) .hazard-name"), "tern slide")
  tab.press("enter")
  pages.settle()
  expect names(tab) == ["Tern Slide"] and total(tab) == "$39,814,000"
  expect verdict(tab) == ["Not independent", "Tern Slide could cut both routes."]
}

test "a hazard of another kind may have the same name" {
  var sea = strait()
  sea.hazards = [
    hazard("North", :landslide, block(48, 0, 48, 19)),
    hazard("Middle", :fault, block(48, 20, 48, 24)),
  ]
  tab = open_with(sea)
  enter_name(tab, "Middle", "North")
  expect names(tab) == ["North", "North"] and tab.count(css(".toast")) == 0
}

// The press takes the focus from the field, which joins A and B, and so D moves up to where C was.
test "a click that enters a twin's name doesn't land on another hazard" {
  set_time_limit(120s)
  tab = open_four_slides()
  tab.type("Name of B", "A")
  tab.hover(each("Remove C", "Name of C", "Stage an accident at C", "Remove B"))
  tab.pointer_down()
  tab.pointer_up()
  expect names(tab) == ["A", "C", "D"] and tab.count(css(".bulletin")) == 0
  expect not tab.is_focused("Name of D")
}

test "the keys aren't left on another hazard's row by a join" {
  tab = open_four_slides()
  tab.type("Name of B", "A")
  tab.press(each("enter", "tab"))
  expect tab.count(css("li:nth-child(n + 2) :focus")) == 0
  tab.press("ctrl+z")
  expect names(tab) == ["A", "B", "C", "D"]
}
