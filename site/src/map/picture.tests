import test_tabs { BrowserTab, css }
import ../pages { drawn_line, open_with, samples }
import ../rules/chart { Landing, Station }
import ../rules/fixtures { at, block, double_strait, hazard, set_depth, strait }
import ../seas/examples { Example }
import ./outline

with test_tabs

fn shape(tab: BrowserTab, selector: Str) -> Text {
  tab.attribute(css("#chart {selector}"), "d") else panic("it has no shape")
}

test "each zone is drawn round its own squares" {
  var sea = strait()
  sea.protected = block(20, 2, 24, 6)
  sea.hazards = [
    hazard("Rift", :fault, block(30, 2, 31, 9)),
    hazard("Roads", :anchorage, block(40, 2, 44, 4)),
  ]
  set_depth(edit sea, block(60, 0, 95, 59), 700)
  tab = open_with(sea)
  expect shape(tab, ".protected") == outline.around(block(20, 2, 24, 6))
  expect shape(tab, ".hazard.kind-fault") == outline.around(block(30, 2, 31, 9))
  expect shape(tab, ".hazard.kind-anchorage") == outline.around(block(40, 2, 44, 4))
  expect shape(tab, ".steep") == outline.around(block(59, 0, 60, 59))

  // The coast is a third of the way from land 50 m high, at 47.5 km, to water 100 m deep.
  expect shape(tab, ".coast").contains("Q49.2 152.5 ")
}

test "the narrowest gap is marked with its width" {
  tab = open_with(strait())
  expect tab.texts(css(".gap text")) == ["≥ 20 km"]
  [from, to] = drawn_line(tab, ".gap polyline") else panic("it isn't one line")
  expect 25.0 <= from.distance(to) <= 28.0
}

test "the chart marks a gap that's offshore, and not one that holds all the way" {
  tab = open_with(fixtures.narrow())
  expect tab.texts(css(".apart")) == ["These stay at least 145 km apart all the way."]
  expect tab.count(css(".gap")) == 0 and pages.total(tab) == "$6,240,000"
  tab.click("Landings")
  pages.set_approach(tab, 20)
  expect tab.texts(css(".apart")) == ["Offshore, these stay at least 145 km apart."]
  expect tab.texts(css(".gap text")) == ["≥ 145 km"] and tab.count(css(".gap polyline")) == 1
  expect pages.total(tab) == "$6,240,000"
}

test "each approach is drawn round its own landing, at the chart's radius" {
  var sea = strait()
  sea.finish.square = at(85, 12)
  sea.approach_km = 55
  tab = open_with(sea)
  expect tab.count(css(".approach")) == 2
  expect tab.count(css(".approach[cx='52.5'][cy='152.5'][r='55']")) == 1
  expect tab.count(css(".approach[cx='427.5'][cy='62.5'][r='55']")) == 1
}

test "on a phone, the names of the examples stay on the chart and off each other" {
  set_time_limit(120s)
  tab = open_with(each(Example.all).chart())
  tab.resize(390, 800)
  frame = tab.bounding_box(css("#chart"))
  names = tab.bounding_boxes(css(".label text, .landing text"))
  for i, name in names {
    expect frame.x <= name.x and name.x + name.width <= frame.x + frame.width
    expect name.height >= 10.0 and not names[..i].any(other => other.overlaps(name))
  }
}

// Each name is whole on the chart, and covers no other, nor the middle of any landing's mark.
fn expect_clear_names(tab: BrowserTab) {
  for width in [390, 1440] {
    tab.resize(width, 900)
    frame = tab.bounding_box(css("#chart"))
    (names, dots) = (tab.bounding_boxes(css(".landing text")), tab.bounding_boxes(css(".dot")))
    for i, name in names {
      expect frame.x <= name.x and name.x + name.width <= frame.x + frame.width
      expect frame.y <= name.y + name.height / 2.0 <= frame.y + frame.height
      expect name.height >= 10.0 and not (names[..i] + dots).any(other => other.overlaps(name))
    }
  }
}

test "the names of landings on neighboring squares can both be read" {
  var sea = double_strait()
  sea.remove_second_landing(:finish)
  sea.move_landing(:second_start, at(10, each(19, 21)))
  expect_clear_names(open_with(sea))
}

test "four landings in a row have names that can all be read, even at the chart's edge" {
  set_time_limit(120s)
  (top, name) = (each(1, 28, 56), each("Quay", "WMWMWMW Sands"))
  var sea = double_strait()
  for i, station in Station.all {
    sea.set_landing(station, Landing { name: "{name} {i}", square: at(85, top + 3 - i) })
  }

  expect_clear_names(open_with(sea))
}

// The label is whole on the chart, and no point of a route is in it, or within the cable's width.
fn expect_clear_gap_label(tab: BrowserTab, widths: [Int]) {
  points = samples(drawn_line(tab, ".main .core")) + samples(drawn_line(tab, ".backup .core"))
  for width in widths {
    tab.resize(width, 900)
    (frame, label) = (tab.bounding_box(css("#chart")), tab.bounding_box(css(".gap text")))
    scale = frame.width / 480.0
    (left, top) = ((label.x - frame.x) / scale, (label.y - frame.y) / scale)
    (right, bottom) = (left + label.width / scale, top + label.height / scale)
    expect 0.0 <= left and right <= 480.0 and 0.0 <= top and bottom <= 300.0
    expect points.count(it => left - 1.3 < it.x < right + 1.3 and top - 1.3 < it.y < bottom + 1.3)
      == 0
  }
}

test "neither route crosses the label of the narrowest gap" {
  set_time_limit(120s)
  tab = pages.open_painted_example()
  expect tab.texts(css(".gap text")) == ["≥ 20 km"]
  expect_clear_gap_label(tab, [390, 768, 1280, 1440])
}

test "the gap's label is clear of the routes on every example, however narrow the gap" {
  set_time_limit(180s)
  tab = open_with(each(Example.all).chart())
  for separation in ["Any gap", "10 km", "20 km", "60 km"] {
    pages.choose_separation(tab, separation)
    expect_clear_gap_label(tab, [390, 1440])
  }
}
