import json
import test_tabs { BrowserTab, css, open_tab }
import ../geometry { Point }
import ../pages {
  drag, drawn_line, open_on_phone, open_with, point_at, samples, saved_chart, settle, start_drag,
  total, verdict,
}
import ../rules/chart { Chart }
import ../rules/grid
import ../rules/fixtures { at, block, double_strait, hazard, strait }
import ../seas/examples { Example }

with test_tabs

fn hazard_count(tab: BrowserTab) -> Int { tab.count(css("path.hazard")) }

test "a landslide across both routes is owned up to at once, and then avoided" {
  tab = open_with(strait())
  start_drag(tab, (47, 15), (47, 45))
  expect verdict(tab) == ["Not independent", "Petrel Slide could cut both routes."]
  tab.pointer_up()
  settle()
  expect verdict(tab)[0] == "Independent"
  area = saved_chart(tab).hazards[0].area
  expect area.has(at(47, 14)) and area.has(at(48, 46)) and not area.has(at(50, 30))
}

test "no cable is drawn in a protected area, even before the search has caught up" {
  tab = open_with(strait())
  tab.click("Protect")
  start_drag(tab, (47, 10), (47, 50))
  expect tab.count(css(".core")) == 0 and verdict(tab) == ["Seeking routes…"]
  tab.pointer_up()
  settle()
  protected = saved_chart(tab).protected
  for selector in [".main .core", ".backup .core"] {
    expect samples(drawn_line(tab, selector)).all(point => not protected.has(point.square()))
  }
}

test "the brush's width and depth are those on its sliders" {
  tab = open_with(strait())
  tab.press("2")
  tab.type("Brush width", "60")
  tab.type("Depth to paint", "4000")
  drag(tab, (40, 10), (40, 10))
  expect [40, 44, 51].map(x => saved_chart(tab).depth(at(x, 10))) == [4000, 4000, 100]
}

test "each stroke is one step to undo, and the chart outlasts a reload" {
  tab = open_with(strait())
  expect tab.is_disabled("Undo")
  drag(tab, (30, 5), (40, 5))
  drag(tab, (30, 15), (40, 15))
  tab.click("Undo")
  expect hazard_count(tab) == 1
  tab.press("ctrl+z")
  expect saved_chart(tab) == strait() and tab.is_disabled("Undo")
  tab.click("Redo")
  tab.reload()
  expect hazard_count(tab) == 1
}

test "a stroke that changes nothing isn't a step" {
  tab = open_with(strait())
  drag(tab, (3, 5), (3, 15))
  expect tab.is_disabled("Undo")
}

test "Escape or Undo in the middle of a stroke takes back just that stroke" {
  tab = open_with(strait())
  drag(tab, (30, 5), (40, 5))
  for key in ["escape", "ctrl+z"] {
    start_drag(tab, (30, 15), (40, 15))
    expect hazard_count(tab) == 2
    tab.press(key)
    point_at(tab, 50, 15)
    tab.pointer_up()
    expect hazard_count(tab) == 1 and saved_chart(tab).hazards.size == 1
  }
}

// Fingers go by the frame's pixels, since the chart moves under them.
fn put_finger(tab: BrowserTab, finger: Int, at: Point) {
  tab.finger_down(css("#stage"), at.x, at.y, finger: finger)
}

fn slide_finger(tab: BrowserTab, finger: Int, to: Point) {
  tab.finger_move(css("#stage"), to.x, to.y, finger: finger)
}

// They end up twice as far apart as they came down, and stay on the chart.
fn spread_two_fingers(tab: BrowserTab) {
  put_finger(tab, 1, Point { x: 165.0, y: 115.0 })
  put_finger(tab, 2, Point { x: 205.0, y: 115.0 })
  slide_finger(tab, 1, Point { x: 145.0, y: 115.0 })
  slide_finger(tab, 2, Point { x: 225.0, y: 115.0 })
}

fn scale(tab: BrowserTab) -> F64 {
  (tab.bounding_box(css("#chart")).width / tab.bounding_box(css("#stage")).width).round_to(2)
}

test "a pinch zooms the chart and changes nothing, and then one finger works as usual" {
  set_time_limit(120s)
  tab = open_on_phone()
  tool = each("Landslide", "Protect", "Landings")
  if tool != "Landslide" { tab.click(tool) }
  spread_two_fingers(tab)
  expect scale(tab) == 2.0
  tab.finger_up(finger: 2)
  slide_finger(tab, 1, Point { x: 145.0, y: 150.0 })
  tab.finger_up()
  expect hazard_count(tab) == 5 and tab.is_disabled("Undo") and tab.stored(:local, "chart") is none

  zoomed = tab.bounding_box(css("#chart"))
  put_finger(tab, 1, Point { x: 180.0, y: 20.0 })
  slide_finger(tab, 1, Point { x: 220.0, y: 20.0 })
  tab.finger_up()
  expect tab.bounding_box(css("#chart")) == zoomed and saved_chart(tab) != Example.marrow.chart()
  expect hazard_count(tab) == if tool == "Landslide" { 6 } else { 5 }
}

test "a touch that the browser cancels paints nothing, and the next one paints as usual" {
  set_time_limit(120s)
  tab = open_on_phone()
  put_finger(tab, 1, Point { x: 180.0, y: 20.0 })
  expect hazard_count(tab) == 6
  tab.cancel_touch()
  expect hazard_count(tab) == 5 and tab.is_disabled("Undo")
  put_finger(tab, 1, Point { x: 180.0, y: 20.0 })
  slide_finger(tab, 1, Point { x: 220.0, y: 20.0 })
  tab.finger_up()
  expect saved_chart(tab).hazards.size == 6 and hazard_count(tab) == 6 and scale(tab) == 1.0
}

test "fingers don't disturb a stroke that the keys began" {
  set_time_limit(120s)
  tab = open_on_phone()
  tab.focus(css("#chart"))
  tab.key_down("space")
  spread_two_fingers(tab)
  expect scale(tab) == 1.0
  for finger in [1, 2] { tab.finger_up(finger: finger) }
  expect hazard_count(tab) == 6 and tab.is_disabled("Undo")
  tab.key_up("space")
  expect saved_chart(tab).hazards.size == 6
}

test "the keys paint nothing during a pinch" {
  set_time_limit(120s)
  tab = open_on_phone()
  tab.focus(css("#chart"))
  spread_two_fingers(tab)
  tab.press("space")
  expect hazard_count(tab) == 5 and tab.is_disabled("Undo")
  for finger in [1, 2] { tab.finger_up(finger: finger) }
  tab.press("space")
  expect hazard_count(tab) == 6
}

// The first finger goes from one point to another before the second lands.
data Pinch { first_from: Point, first: Point, second: Point, is_zoomed: Bool = false }

// A third finger joins in and leaves, and the second lifts and comes back. Returns where the chart
// ends up in its frame, to the nearest pixel.
fn pinch(tab: BrowserTab, it: Pinch) -> List<F64> {
  if scale(tab) > 1.0 { tab.click("Show all") }
  if it.is_zoomed { tab.click("Zoom in") }
  test_tabs.wait(1s)
  put_finger(tab, 1, it.first_from)
  slide_finger(tab, 1, it.first)
  put_finger(tab, 2, it.second)
  slide_finger(tab, 2, it.first.toward(it.second, 1.6))
  put_finger(tab, 3, Point { x: 200.0, y: 20.0 })
  tab.finger_up(finger: 3)
  tab.finger_up(finger: 2)
  slide_finger(tab, 1, Point { x: 90.0, y: 90.0 })
  put_finger(tab, 2, Point { x: 190.0, y: 90.0 })
  tab.finger_up()
  slide_finger(tab, 2, Point { x: 170.0, y: 80.0 })
  tab.finger_up(finger: 2)
  (frame, drawn) = (tab.bounding_box(css("#stage")), tab.bounding_box(css("#chart")))
  [drawn.x - frame.x, drawn.y - frame.y, drawn.width].map(pixels => pixels.round())
}

test "with every tool, and on a landing too, fingers do just what they do with Pan on open water" {
  set_time_limit(180s)
  (west, water) = (Point { x: 40.0, y: 117.0 }, Point { x: 120.0, y: 130.0 })
  gesture = each(
    Pinch { first_from: west, first: west, second: water },
    Pinch { first_from: water, first: water, second: west, is_zoomed: true },
    Pinch { first_from: Point { x: 60.0, y: 20.0 }, first: water, second: west },
  )

  var sea = strait()
  sea.move_landing(:start, at(10, 59))
  tab = open_on_phone()
  tab.store(:local, "chart", json.encode(sea))
  tab.click("Pan")
  with_pan = pinch(tab, gesture)
  expect scale(tab) > 1.5

  sea = Chart { ..strait(), hazards: [hazard("Rift", :fault, block(15, 0, 45, 59))] }
  tab.store(:local, "chart", json.encode(sea))
  for tool in tools.Tool.all {
    tab.click(tool.label)
    expect pinch(tab, gesture) == with_pan
    expect saved_chart(tab) == sea and tab.is_disabled("Undo")
  }
}

// Starts from two hazards, types a name, and then makes a stroke over the first hazard.
fn type_and_paint(tab: BrowserTab, field: Str, presses_enter: Bool, by_finger: Bool) -> Chart {
  var sea = strait()
  sea.hazards = [
    hazard("Speck", :fault, block(30, 5, 30, 5)),
    hazard("Rift", :fault, block(60, 5, 65, 5)),
  ]
  tab.store(:local, "chart", json.encode(sea))
  tab.type(field, "Typed")
  if presses_enter { tab.press("enter") }
  if by_finger {
    tab.finger_down(css("#chart"), 152.5, 27.5)
    tab.finger_move(css("#chart"), 152.5, 77.5)
    tab.finger_up()
  } else {
    drag(tab, (30, 5), (30, 15))
  }

  saved_chart(tab)
}

test "a stroke keeps the name that's being typed, just as if Enter had been pressed first" {
  set_time_limit(180s)
  tab = open_with(strait())
  for (tool, field) in [
    ("Erase", "Name of Rift"),
    ("Erase", "Name of Speck"),
    ("Fault", "Name of Speck"),
    ("Land", "Name of Rift"),
    ("Landings", "Name of Rift"),
    ("Landings", "First landing's name"),
    ("Landings", "Second landing's name"),
  ] {
    tab.click(tool)
    entered = type_and_paint(tab, field, true, false)
    for by_finger in [false, true] {
      expect type_and_paint(tab, field, false, by_finger) == entered
    }
  }
}

test "a landing is dragged along the shore with any tool, and the routes follow" {
  tab = open_with(strait())
  drag(tab, (10, 30), (16, 8))
  expect saved_chart(tab).start.square == at(10, 8) and hazard_count(tab) == 0
  expect drawn_line(tab, ".backup .core")[0] == Point { x: 52.5, y: 42.5 }
  tab.click("Landings")
  drag(tab, (70, 50), (70, 50))
  expect saved_chart(tab).finish.square == at(85, 50)
}

fn landing_squares(tab: BrowserTab) -> List<grid.Square> {
  saved_chart(tab).landings().map(it => it.square)
}

test "a second landing is dragged and painted over like any other, and moves no other" {
  tab = open_with(double_strait())
  others: List<grid.Square> = [at(10, 20), at(10, 40), at(85, 20)]
  drag(tab, (85, 40), (85, 20))
  expect landing_squares(tab) == others + [at(85, 19)]
  tab.click("Undo")
  tab.click("Protect")
  drag(tab, (80, 40), (85, 40))
  expect landing_squares(tab) == others + [at(85, 37)]
}

test "the Landings tool moves the nearest landing of all" {
  tab = open_with(double_strait())
  tab.click("Landings")
  for click in [(20, 29), (20, 50), (70, 5), (70, 33)] { drag(tab, click, click) }
  expect landing_squares(tab) == [at(10, 29), at(10, 50), at(85, 5), at(85, 33)]
}

test "the keys can paint" {
  tab = open_with(strait())
  tab.click("Protect")
  tab.type("Brush width", "10")
  tab.focus(css("#chart"))
  tab.press("shift+up")
  tab.key_down("space")
  tab.press("right")
  tab.key_up("space")
  tab.press("right")
  var expected = block(47, 25, 50, 25)
  for square in block(48, 24, 49, 26) { expected.add(square) }
  expect saved_chart(tab).protected == expected
}

test "the key to the chart comes back when the keys leave it, and the brush keeps its place" {
  tab = open_with(strait())
  tab.focus(css("#chart"))
  tab.press("shift+up")
  expect tab.is_visible(css(".sounding")) and not tab.is_visible("Shore approach")
  tab.focus("Guide")
  expect tab.is_visible("Shore approach")
  tab.press_in(css("#chart"), "up")
  expect tab.attribute(css(".cursor"), "cy") == "122.5"
}

test "the keys don't take the brush out of sight when the chart is zoomed in" {
  tab = open_with(strait())
  tab.click("Zoom in")
  tab.focus(css("#chart"))
  for _ in 0..8 { tab.press("shift+left") }
  test_tabs.wait(1s)
  expect tab.bounding_box(css(".cursor")).overlaps(tab.bounding_box(css("#stage")))
}

test "the brush stays in the frame all the way round the chart, at every zoom" {
  set_time_limit(120s)
  tab = open_with(strait())
  frame = tab.bounding_box(css("#stage"))
  for _ in 0..each(0..=3) { tab.click("Zoom in") }
  tab.focus(css("#chart"))
  for (key, presses) in [("left", 10), ("up", 6), ("right", 19), ("down", 12)] {
    for _ in 0..presses {
      tab.press("shift+{key}")
      test_tabs.wait(500ms)
      brush = tab.bounding_box(css(".cursor"))
      expect frame.x < brush.x + brush.width / 2.0 < frame.x + frame.width
      expect frame.y < brush.y + brush.height / 2.0 < frame.y + frame.height
    }
  }
}

test "painting lands under the pointer when the chart is zoomed in" {
  tab = open_with(strait())
  tab.click("Zoom in")
  test_tabs.wait(1s)
  tab.type("Brush width", "10")
  drag(tab, (40, 22), (40, 22))
  area = saved_chart(tab).hazards[0].area
  expect area.has(at(40, 22)) and area.size <= 5
}

test "another tab's painting shows here, and can't be undone from here" {
  tab = open_with(strait())
  drag(tab, (30, 5), (40, 5))
  other = open_tab("/")
  drag(other, (30, 15), (40, 15))
  expect hazard_count(tab) == 2 and tab.is_disabled("Undo")
}

test "the page holds still when a stroke takes the routes away" {
  tab = open_with(strait())
  tab.resize(1400, 800)
  tab.scroll_by(css("html"), 0.0, 150.0)
  before = tab.bounding_box(css("#chart"))
  start_drag(tab, (10, 30), (10, 40))
  expect tab.count(css(".core")) == 0
  expect before.y < 100.0 and tab.bounding_box(css("#chart")) == before
}

test "a stroke ends if the chart loses the focus, since its release may never come" {
  tab = open_with(strait())
  start_drag(tab, (30, 5), (40, 5))
  tab.focus("Guide")
  point_at(tab, 40, 20)
  area = saved_chart(tab).hazards[0].area
  tab.pointer_up()
  expect area.has(at(40, 5)) and saved_chart(tab).hazards[0].area == area
}

test "painting goes on working when the browser's storage is full" {
  tab = open_with(strait())
  tab.set_storage_full(true)
  drag(tab, (30, 5), (40, 5))
  drag(tab, (30, 15), (40, 15))
  expect hazard_count(tab) == 2
  tab.click("Undo")
  expect hazard_count(tab) == 1
}

fn use_tool(tab: BrowserTab, tool: Str, from: (Int, Int), to: (Int, Int)) {
  tab.click(tool)
  drag(tab, from, to)
}

test "a zone that's painted across an island has no hole once the island is dug through" {
  set_time_limit(120s)
  (tool, is_zone_first) = (each("Fault", "Protect"), each(false, true))
  tab = open_with(Example.blank.chart())
  use_tool(tab, tool, (1, 10), (1, 14))
  expect tab.is_disabled("Undo")
  if is_zone_first { use_tool(tab, tool, (48, 0), (48, 59)) }
  use_tool(tab, "Land", (48, 27), (48, 33))
  if not is_zone_first { use_tool(tab, tool, (48, 0), (48, 59)) }
  use_tool(tab, "Depth", (42, 30), (54, 30))
  if tool == "Fault" {
    expect verdict(tab)[0] == "Not independent" and total(tab) == "$20,954,800"
  } else {
    expect verdict(tab)[0] == "No route"
  }
}
