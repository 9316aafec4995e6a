import test_tabs { BoundingBox, BrowserTab, css }
import ../pages { digits, drawn_line, open_example, open_with, show_sections }
import ../rules/chart { Chart }
import ../rules/fixtures { block, corridor, hazard, open_only, set_depth, strait }
import ../rules/grid

with test_tabs

// The only way across is along row 30, through a basin and then an anchorage.
fn open_corridor() -> BrowserTab {
  var sea = corridor()
  set_depth(edit sea, block(30, 0, 49, 59), 2000)
  sea.hazards = [hazard("Roads", :anchorage, block(60, 30, 61, 30))]
  open_with(sea)
}

fn rows(tab: BrowserTab, width: Size) -> List<Text> {
  tab.texts(css(".schedule.main tbody td")).chunks(width).map(cells => cells.join(" | "))
}

test "the tables give each cable type and each section" {
  tab = open_corridor()
  expect rows(tab, 4) == [
    "Lightweight | Not buried | 90.0 km | $1,620,000",
    "Single armor | Buried 1 m | 255.0 km | $13,260,000",
    "Double armor | Not buried | 20.0 km | $1,100,000",
    "Double armor | Buried 3 m | 10.0 km | $1,000,000",
  ]
  expect tab.texts(css(".main .total span")) == ["Total", "375.0 km", "$16,980,000"]
  show_sections(tab, "main")
  expect rows(tab, 6) == [
    "0.0 km | Shelf | Single armor | Buried 1 m | 92.5 km | $4,810,000",
    "92.5 km | Steep slope | Double armor | Not buried | 10.0 km | $550,000",
    "102.5 km | Deep water | Lightweight | Not buried | 90.0 km | $1,620,000",
    "192.5 km | Steep slope | Double armor | Not buried | 10.0 km | $550,000",
    "202.5 km | Shelf | Single armor | Buried 1 m | 45.0 km | $2,340,000",
    "247.5 km | Shelf, anchorage | Double armor | Buried 3 m | 10.0 km | $1,000,000",
    "257.5 km | Shelf | Single armor | Buried 1 m | 117.5 km | $6,110,000",
  ]
}

fn column_sum(tab: BrowserTab, role: Str, name: Str) -> Int {
  tab.texts(css(".schedule.{role} td.{name}")).sum(text => digits(text))
}

test "the lengths and prices on the screen add up exactly, and match the line that's drawn" {
  role = each("main", "backup")
  (unit, km) = each(("km", 1.0), ("NM", 1.852))
  tab = open_example()
  tab.click(unit)
  reported = tab.texts(css(".figures .{role} dd")).map(text => digits(text))
  expect tab.texts(css(".{role} .total span"))[1..].map(text => digits(text)) == reported
  expect [column_sum(tab, role, "length"), column_sum(tab, role, "price")] == reported
  show_sections(tab, role)
  expect [column_sum(tab, role, "length"), column_sum(tab, role, "price")] == reported

  line = drawn_line(tab, ".{role} .core")
  steps = List.filled_by(line.size - 1, i => (line[i].distance(line[i + 1]) * 10.0).round())
  expect (steps.sum() / km).round() == F64(reported[0])
}

test "the profile follows the seabed, and its strip follows the cable" {
  tab = open_corridor()
  expect tab.texts(css(".main .profile text")) == ["0 m", "1,000 m", "2,000 m", "West", "East"]
  seabed = drawn_line(tab, ".main .seabed")
  expect [0, 19, 20, 39, 40, 75].map(i => seabed[i].written())
    == ["52 12.6", "188.8 12.6", "196 100", "332.8 100", "340 12.6", "592 12.6"]
  expect tab.attribute(css(".main .armor.armor-lightweight"), "width") == "129.6"
  expect tab.count(css(".main .trench")) == 4
}

test "pointing at a row lights up its stretch of the route" {
  tab = open_corridor()
  tab.hover(css(".main td.length", text: "90.0 km"))
  expect tab.attribute(css(".main .glow"), "stroke-dasharray") == "0 1025 900 3750"
  expect tab.count(css(".backup .glow")) == 0
  tab.hover(css(".main td.length", text: "20.0 km"))
  expect tab.count(css(".glow")) == 2 and tab.count(css(".lit")) == 2
  tab.hover(css("h1"))
  expect tab.count(css(".glow")) == 0
}

test "the figures for both routes are the sums of those for each" {
  figures = open_example().texts(css(".figures dd")).map(text => digits(text))
  expect figures[0] != figures[2]
  expect figures[4..] == [figures[0] + figures[2], figures[1] + figures[3]]
}

// The channel goes out to row 4 and back, and every other square of it is an anchorage.
fn long_corridor() -> Chart {
  var sea = open_only(block(10, 4, 85, 30).difference(block(11, 5, 84, 30)))
  checkered = grid.every_square().filter(it => (it.x + it.y) % 2 == 0 and not sea.is_forbidden(it))
  sea.hazards = [hazard("Roads", :anchorage, Set.of(checkered))]
  sea
}

test "sections that need two pages are all there, and come back to one if the route gets simpler" {
  tab = open_with(long_corridor())
  show_sections(tab, "main")
  first_page = column_sum(tab, "main", "length")
  tab.click(css(".schedule.main [aria-label='Next page']"))
  expect tab.count(css(".main td.length")) == 28
  expect first_page + column_sum(tab, "main", "length") == (26 + 75 + 26) * 50
  expect tab.texts(css(".main .total span"))[1] == "635.0 km"

  tab.click("Remove Roads")
  expect rows(tab, 6) == ["0.0 km | Shelf | Single armor | Buried 1 m | 635.0 km | $33,020,000"]
}

test "the keys can find a row on the chart too" {
  tab = open_corridor()
  tab.focus(css(".schedule.main th button", text: "Price"))
  tab.press("tab")
  expect tab.count(css(".main .glow")) == 1
  expect tab.attribute(css(".main .glow"), "stroke-dasharray") == "0 1025 900 3750"
}

// The place of each stretch that's lit, on the profile and then on the chart.
fn lit_up(tab: BrowserTab, role: Str) -> List<Text?> {
  List.filled_by(
    tab.count(css(".lit")),
    i => tab.attribute(css(".{role} .profile > rect:nth-of-type({i + 2})"), "x"),
  )
    + List.filled_by(
      tab.count(css(".glow")),
      i => tab.attribute(css(".{role} .glow:nth-of-type({i + 1})"), "stroke-dasharray"),
    )
}

test "Tab lights up just what the pointer does, for every row of every table" {
  role = each("main", "backup")
  tab = open_example()
  if each(false, true) { show_sections(tab, role) }
  pointed = List.filled_by(tab.count(css(".schedule.{role} td.length")), i => {
    tab.hover(css(".schedule.{role} tbody tr:nth-child({i + 1}) td.length"))
    lit_up(tab, role)
  })

  tab.hover(css("h1"))
  tab.focus(css(".schedule.{role} th button", text: "Price"))
  for expected in pointed {
    tab.press("tab")
    expect not expected.is_empty() and lit_up(tab, role) == expected
  }

  tab.press("tab")
  expect lit_up(tab, role).is_empty()
}

fn right(box: BoundingBox) -> F64 { box.x + box.width }

// Each length and price is whole and in sight, and ends where its total does.
fn expect_whole_figures(tab: BrowserTab) {
  expect not tab.overflows_horizontally(css("html, .data-table, td, .total, .total span"))
  for role in ["main", "backup"] {
    panel = tab.bounding_box(css(".schedule.{role}"))
    totals = tab.bounding_boxes(css(".{role} .total span"))
    headers = tab.bounding_boxes(css(".schedule.{role} th:nth-last-child(-n + 2)"))
    for i, column in ["length", "price"] {
      expect (right(headers[i]) - right(totals[i + 1])).abs() < 1.0
      for figure in tab.bounding_boxes(css(".{role} td.{column} span")) {
        expect panel.x < figure.x and right(figure) < right(panel)
        expect (right(figure) - right(totals[i + 1])).abs() < 1.0
      }
    }
  }
}

fn expect_whole_tables(tab: BrowserTab, widths: [Int]) {
  for detail in ["Section by section", "By cable type"] {
    for role in ["main", "backup"] { pages.show_table(tab, role, detail) }
    for width in widths {
      tab.resize(width, 900)
      expect_whole_figures(tab)
    }
  }
}

test "every length and price is whole, and in line with its total, on a phone and at a desk" {
  set_time_limit(180s)
  tab = pages.open_painted_example()
  expect_whole_tables(tab, [1440, 1280, 768, 390])
  show_sections(tab, "main")
  expect tab.texts(css(".main td.length"))[4] == "127.5 km"
  expect tab.texts(css(".main td.price"))[4] == "$2,295,000"
}

// The only way winds up and down the whole sea, through trawl grounds on every kind of terrain.
fn maze() -> Chart {
  var sea = strait()
  set_depth(edit sea, block(30, 0, 49, 59), 700)
  set_depth(edit sea, block(50, 0, 69, 59), 3000)
  for x in 11..85 by 2 {
    sea.protected.add_all(if x % 4 == 1 { block(x, 0, x, 58) } else { block(x, 1, x, 59) })
  }

  sea.hazards = [hazard("Nets", :trawling, block(10, 0, 85, 59))]
  sea
}

test "the largest figures are whole at every width, wherever they're shown" {
  set_time_limit(300s)
  tab = open_with(maze())
  tab.click(each("km", "NM"))
  expect digits(pages.total(tab)) > 1_000_000_000

  // These are on both sides of each width at which the layout changes.
  widths = [1920, 1440, 1280, 1220, 1200, 1000, 990, 768, 660, 645, 640, 600, 480, 390]
  expect_whole_tables(tab, widths)
  tab.click("Guide")
  for width in widths {
    tab.resize(width, 900)
    expect not tab.overflows_horizontally(css("aside section, .figures dd, .rung, .rung .price"))
    expect not tab.overflows_horizontally(css(".guide, .guide .data-table"))
  }
}

test "the Slant's miles can be read whole on a phone" {
  set_time_limit(120s)
  tab = open_with(fixtures.slant())
  tab.click("NM")
  expect_whole_tables(tab, [390])
  expect not tab.overflows_horizontally(css(".verdict, .figures dd, .unit-switch"))
}

test "the buttons of a table that needs two pages don't push its figures off a phone" {
  set_time_limit(120s)
  expect_whole_tables(open_with(long_corridor()), [390, 1280])
}

test "on a chart with no second landing, both headings name the two, however long their names" {
  var sea = strait()
  sea.start.name = "W".repeat(40)
  tab = open_with(sea)
  expect tab.texts(css(".schedule h2 small")) == List.filled(2, "{sea.start.name} to East")
  tab.resize(390, 900)
  expect not tab.overflows_horizontally(css("html, .schedule"))
}
