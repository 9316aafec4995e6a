// Helpers for the tests that use the page.
import json
import test_tabs { BrowserTab, TestFile, css, open_tab, wait }
import ./geometry { Point }
import ./rules/chart { Chart }

// Waits for the search to catch up with the chart.
pub fn settle() { wait(100ms) }

pub fn open_example() -> BrowserTab {
  tab = open_tab("/")
  settle()
  tab
}

// Sets up the browser before the page loads.
fn open_after(prepare: fn(BrowserTab)) -> BrowserTab {
  tab = test_tabs.open_blank_tab()
  prepare(tab)
  tab.visit("/")
  settle()
  tab
}

pub fn open_with(sea: Chart) -> BrowserTab {
  open_after(tab => {
    tab.store(:local, "chart", json.encode(sea))
    tab.resize(1400, 1000)
  })
}

pub fn open_with_stored(key: Str, text: Str) -> BrowserTab {
  open_after(tab => tab.store(:local, key, text))
}

pub fn open_on_phone() -> BrowserTab {
  open_after(tab => {
    tab.add_touch_screen()
    tab.resize(390, 800)
  })
}

pub fn verdict(tab: BrowserTab) -> List<Text> { tab.texts(css(".headline h2, .headline p")) }

// The price of both routes, as it's printed.
pub fn total(tab: BrowserTab) -> Text { tab.texts(css(".sum dd"))[1] }

// Reads "$1,200" as 1200, and "37.5 km" as 375.
pub fn digits(text: Str) -> Int {
  text.bytes.filter(byte => byte.is_digit()).utf8_lossy().to_int() else panic("there's no number")
}

pub fn choose_separation(tab: BrowserTab, name: Str) { tab.click(css(".rung .name", text: name)) }

pub fn set_approach(tab: BrowserTab, km: Int) {
  tab.type("Shore approach", "{km}")
  tab.press("tab")
  settle()
}

pub fn show_table(tab: BrowserTab, role: Str, title: Str) {
  tab.click(css(".schedule.{role} [role=tab]", text: title))
}

pub fn show_sections(tab: BrowserTab, role: Str) { show_table(tab, role, "Section by section") }

// The corners of a line on the chart.
pub fn drawn_line(tab: BrowserTab, selector: Str) -> List<Point> {
  points = tab.attribute(css(selector), "points") else panic("it has no points")
  numbers = points.split(' ').list().map(word => word.to_float() else panic("it isn't a number"))
  List.filled_by(numbers.size / 2, i => Point { x: numbers[2 * i], y: numbers[2 * i + 1] })
}

// Points every few hundred meters along a line.
pub fn samples(line: [Point]) -> List<Point> {
  List.filled_by(
    (line.size - 1) * 16,
    i => line[i / 16].toward(line[i / 16 + 1], F64(i % 16) / 16.0),
  )
}

// Moves the pointer to the middle of a square.
pub fn point_at(tab: BrowserTab, x: Int, y: Int) {
  tab.point_at(css("#chart"), F64(x) * 5.0 + 2.5, F64(y) * 5.0 + 2.5)
}

// Drags from one square to another, and keeps the button down.
pub fn start_drag(tab: BrowserTab, from: (Int, Int), to: (Int, Int)) {
  point_at(tab, from.0, from.1)
  tab.pointer_down()
  point_at(tab, to.0, to.1)
}

pub fn drag(tab: BrowserTab, from: (Int, Int), to: (Int, Int)) {
  start_drag(tab, from, to)
  tab.pointer_up()
  settle()
}

pub fn saved_chart(tab: BrowserTab) -> Chart {
  json.decode<Chart>(tab.stored(:local, "chart") else panic("nothing is saved"))
}

pub fn open_sea(tab: BrowserTab, item: Str) {
  tab.click(css(".sea-name"))
  tab.click(item)
  settle()
}

pub fn choose_file(tab: BrowserTab, text: Str) {
  tab.add_file("chart.json", "application/json", text.bytes)
  tab.type("Open", "chart.json")
  settle()
}

// Presses a button, and returns the file that it gives.
pub fn download(tab: BrowserTab, button: Str) -> TestFile {
  tab.click(button)
  tab.downloads().last() else panic("nothing was downloaded")
}

pub fn save(tab: BrowserTab, item: Str) -> Text {
  tab.click("Save")
  download(tab, item).text()
}

// Presses one of the buttons under Landings.
pub fn change_landings(tab: BrowserTab, button: Str) {
  tab.click("Landings")
  tab.click(button)
  settle()
}

// The hazards, as they're listed.
pub fn names(tab: BrowserTab) -> List<Text> {
  List.filled_by(
    tab.count(css(".hazard-name")),
    i => tab.value(css("li:nth-child({i + 1}) .hazard-name")),
  )
}

pub fn enter_name(tab: BrowserTab, hazard: Str, name: Str) {
  tab.type("Name of {hazard}", name)
  tab.press("enter")
  settle()
}

// The first example, with a landslide and an anchorage that push the two routes about.
pub fn open_painted_example() -> BrowserTab {
  tab = open_example()
  tab.resize(1400, 1000)
  drag(tab, (55, 12), (57, 50))
  tab.click("Anchorage")
  drag(tab, (79, 20), (80, 31))
  tab
}
