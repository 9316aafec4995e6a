import test_tabs { BrowserTab, css }
import ../pages { names, open_example, open_with, saved_chart, settle, verdict }
import ../rules/chart { Chart }
import ../rules/fixtures { at, block, channel, channel_sides, double_strait, hazard, strait }
import ../rules/grid { Square }
import ../seas/examples { Example }

with test_tabs

test "each hazard says which routes it touches, and the shared ones come first, with advice" {
  var sea = strait()
  sea.hazards = [
    hazard("Aside", :trawling, block(30, 0, 35, 3)),
    hazard("North", :trawling, block(47, 0, 48, 50)),
    hazard("Rift", :fault, block(60, 0, 60, 59)),
    hazard("South", :trawling, block(47, 51, 48, 59)),
    hazard("Harbor", :anchorage, block(85, 30, 85, 30)),
  ]
  tab = open_with(sea)
  expect names(tab) == ["Rift", "Harbor", "Aside", "North", "South"]
  expect tab.texts(css(".exposure"))
    == ["Touches both", "Touches both", "Clear", "Main only", "Backup only"]
  expect tab.texts(css(".advice")) == [
    "No route between these landings can avoid it.",
    "It covers East. Try moving that landing, or adding a second landing at that end.",
  ]
}

test "a hazard can be renamed, but not to nothing" {
  tab = open_example()
  tab.type("Name of Tern Slide", " Big Slip ")
  tab.press("enter")
  tab.type("Name of Big Slip", "  ")
  tab.press("enter")
  expect names(tab)[0] == "Big Slip" and tab.texts(css("#chart .label"))[0] == "Big Slip"
  tab.click("Undo")
  expect names(tab)[0] == "Tern Slide"
}

test "a name that's being typed isn't lost when a finger erases another hazard" {
  var sea = strait()
  sea.hazards = [
    hazard("Speck", :fault, block(30, 5, 30, 5)),
    hazard("Rift", :fault, block(40, 5, 45, 5)),
    hazard("Roads", :anchorage, block(50, 5, 55, 5)),
  ]
  tab = open_with(sea)
  tab.click("Erase")
  tab.type("Name of Rift", "Great Rift")
  tab.finger_down(css("#chart"), 152.5, 27.5)
  tab.finger_move(css("#chart"), 152.5, 60.0)
  tab.finger_up()
  tab.press("enter")
  expect saved_chart(tab).hazards.map(it => it.name) == ["Great Rift", "Roads"]
}

test "typing a name doesn't change the tool" {
  tab = open_example()
  tab.type("Name of Tern Slide", "level 4")
  expect tab.texts(css(".tool[aria-pressed=true]")) == ["Landslide"]
}

test "removing the shared hazard makes the pair independent, though it's listed out of order" {
  var sea = strait()
  sea.hazards = [
    hazard("Aside", :trawling, block(30, 0, 35, 3)),
    hazard("Rift", :fault, block(60, 0, 60, 59)),
  ]
  tab = open_with(sea)
  tab.click("Remove Rift")
  expect verdict(tab)[0] == "Independent" and names(tab) == ["Aside"]
  tab.click("Remove Aside")
  settle()
  expect verdict(tab)[1].starts_with("But no hazards are painted yet")
  expect tab.has_text(css("aside"), "There are none yet.")
}

test "a double-click removes only one hazard" {
  tab = open_example()
  tab.double_click("Remove Tern Slide")
  expect saved_chart(tab).hazards.size == 4
}

test "what the last search found isn't said of a hazard that has taken another's place" {
  var sea = channel(25, 34)
  sea.hazards = [
    hazard("Rift", :fault, block(60, 0, 60, 59)),
    hazard("Slide", :landslide, channel_sides(25, 34, 2)),
  ]
  tab = open_with(sea)
  pages.choose_separation(tab, "40 km")
  expect tab.texts(css(".advice"))
    == ["No route between these landings can avoid it.", "No independent pair was found."]
  tab.click("Remove Rift")
  expect tab.attribute(css(".verdict"), "data-seeking") == "true"
  expect tab.texts(css(".advice")) == ["There's an independent pair at 30 km."]
}

fn corner_notes(tab: test_tabs.BrowserTab, name: Str) -> List<Text> {
  tab.texts(css("li:has([aria-label='Name of {name}']) .corner"))
}

test "a hazard that a route touches only at a corner says so, and for which route" {
  set_time_limit(120s)
  tab = pages.open_painted_example()
  expect corner_notes(tab, "Grebe Fault") == ["The main route touches it only at a corner."]
  expect corner_notes(tab, "Herring Bank") == ["The backup route touches it only at a corner."]
  expect corner_notes(tab, "Tern Slide").is_empty() and tab.count(css(".corner")) == 2
  expect tab.texts(css(".exposure"))[3..5] == ["Main only", "Backup only"]
}

// The only two channels leave the landing diagonally, between the squares of a fault that rings it.
test "a corner that both routes touch is still a shared hazard" {
  var sea = fixtures.two_corridors()
  sea.hazards = [hazard("Rift", :fault, Set.of([at(10, 29), at(11, 30), at(10, 31)]))]
  tab = open_with(sea)
  expect verdict(tab) == ["Not independent", "Rift could cut both routes."]
  expect corner_notes(tab, "Rift")
    == ["main", "backup"].map(it => "The {it} route touches it only at a corner.")
}

test "a hazard over an end's only landing suggests a second, and then touches just one cable" {
  tab = open_with(Example.narrows.chart())
  expect names(tab)[0] == "Kingsferry Roads"
  expect tab.texts(css(".advice"))
    == ["It covers Kingsferry. Try moving that landing, or adding a second landing at that end."]
  pages.change_landings(tab, "Add a second landing at Kingsferry")
  main_lands_there =
    pages.drawn_line(tab, ".main .core").last()?.square() == saved_chart(tab).finish.square
  expect tab.texts(css(".exposure"))[0]
    == if main_lands_there { "Main only" } else { "Backup only" }
  expect names(tab)[0] == "Kingsferry Roads" and tab.count(css(".advice")) == 0
}

fn with_roads(squares: [Square]) -> Chart {
  Chart { ..double_strait(), hazards: [hazard("Roads", :anchorage, Set.of(squares))] }
}

test "the cables cross sooner than share a hazard that covers one landing at each end" {
  tab = open_with(with_roads([at(10, 20), at(85, 40)]))
  pages.choose_separation(tab, "Any gap")
  expect verdict(tab)[0] == "Independent"
  expect ["main", "backup"].map(role => {
    line = pages.drawn_line(tab, ".{role} .core")
    (line[0].square(), line[line.size - 1].square())
  }) == [(at(10, 40), at(85, 20)), (at(10, 20), at(85, 40))]
}

test "a hazard over both landings of an end is shared at every separation, and names them" {
  tab = open_with(with_roads([at(85, 20), at(85, 40)]))
  for separation in tab.texts(css(".rung .name")) {
    pages.choose_separation(tab, separation)
    expect verdict(tab)[0] == "Not independent"
    expect tab.texts(css(".advice")) == ["It covers both East and East 2. Try moving one of them."]
  }
}

test "a hazard that covers both ends gets advice for each" {
  sea = Chart { ..with_roads([at(10, 20), at(85, 20), at(85, 40)]), second_start: none }
  expect open_with(sea).texts(css(".advice")) == [
    "It covers West. Try moving that landing, or adding a second landing at that end. "
      + "It covers both East and East 2. Try moving one of them.",
  ]
}

test "covering one of two landings isn't a cause, even where neither cable can avoid the hazard" {
  var sea = with_roads([at(10, 20), at(85, 40)])
  sea.protected = block(0, 30, 95, 30)
  expect open_with(sea).texts(css(".advice")) == ["No route between these landings can avoid it."]
}

// Both cables must pass the channel's sides to be 40 km apart, and only one of them lands in Roads.
test "a hazard that one cable can avoid isn't called unavoidable" {
  var sea = with_roads([at(85, 20), at(47, 25), at(47, 34)])
  sea.depths = channel(25, 34).depths
  tab = open_with(sea)
  pages.choose_separation(tab, "40 km")
  expect tab.texts(css(".advice")) == ["There's an independent pair at 30 km."]
}

test "a shared hazard's row says so if only cables with no gap to keep can avoid it" {
  var sea = channel(28, 31)
  sea.hazards = [hazard("Slide", :landslide, channel_sides(28, 31, 1))]
  tab = open_with(sea)
  pages.choose_separation(tab, "10 km")
  expect verdict(tab)[0] == "Not independent" and pages.total(tab) == "$40,514,400"
  expect tab.texts(css(".advice")) == ["There's an independent pair if any gap will do."]
  pages.choose_separation(tab, "Any gap")
  expect verdict(tab)[0] == "Independent" and pages.total(tab) == "$39,124,800"
}
