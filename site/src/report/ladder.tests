import test_tabs { BrowserTab, css }
import ../geometry { Point }
import ../pages {
  choose_separation, digits, drawn_line, open_with, samples, settle, total, verdict,
}
import ../rules/fixtures { channel, channel_sides, hazard, narrow, strait }

with test_tabs

fn offshore_points(tab: BrowserTab, selector: Str) -> List<Point> {
  landings = [Point { x: 52.5, y: 152.5 }, Point { x: 427.5, y: 152.5 }]
  samples(drawn_line(tab, selector)).filter(point => landings.all(it => it.distance(point) > 40.0))
}

test "each wider separation costs what its row said, and the lines drawn are that far apart" {
  tab = open_with(strait())
  (base, quoted) = (digits(total(tab)), tab.texts(css(".rung .price")))
  expect digits(quoted[2]) == base and quoted[0].starts_with("−")
  for rung in 3..=6 {
    choose_separation(tab, "{rung * 10} km")
    expect quoted[rung].starts_with("+") and digits(total(tab)) == base + digits(quoted[rung])
    backup = offshore_points(tab, ".backup .core")
    expect offshore_points(tab, ".main .core")
      .all(a => backup.all(b => a.distance(b) >= F64(rung * 10)))
  }
}

test "the separation is remembered" {
  tab = open_with(strait())
  choose_separation(tab, "40 km")
  tab.reload()
  settle()
  expect tab.texts(css(".apart")) == ["Offshore, these stay at least 40 km apart."]
}

test "pointing at another separation sketches its routes" {
  tab = open_with(strait())
  tab.hover(css(".rung .name", text: "50 km"))
  sketched = drawn_line(tab, ".preview.backup")
  expect sketched != drawn_line(tab, ".backup .core")
  choose_separation(tab, "50 km")
  expect sketched == drawn_line(tab, ".backup .core") and tab.count(css(".preview")) == 0
}

test "a separation that doesn't fit falls back to the widest that does" {
  tab = open_with(channel(27, 32))
  choose_separation(tab, "60 km")
  expect tab.texts(css(".rung .price"))[3..] == List.filled(4, "no pair found")
  expect tab.texts(css(".apart"))
    == ["No pair 60 km apart was found. Offshore, these stay at least 20 km apart."]
}

test "a wider pair that has to share a hazard is flagged" {
  var sea = channel(25, 34)
  sea.hazards = [hazard("Slide", :landslide, channel_sides(25, 34, 2))]
  tab = open_with(sea)
  expect tab.count(css(".standing")) == 5 and tab.count(css(".standing.shares")) == 1
  choose_separation(tab, "40 km")
  expect verdict(tab) == ["Not independent", "Slide could cut both routes."]
  expect tab.texts(css(".advice")) == ["There's an independent pair at 30 km."]
}

test "the bars grow with the price, from the cheapest to the dearest" {
  tab = open_with(strait())
  widths = List.filled_by(
    7,
    i => digits(tab.attribute(css(".rung:nth-of-type({i + 1}) .bar"), "style") else ""),
  )
  expect widths == widths.sorted() and widths[0] == 4 and widths[6] == 100
}

test "each row says how many hazards its pair shares, and only an independent one has a shield" {
  tab = open_with(fixtures.pinched_strait())
  standings = List.filled_by(6, i => ".rung:nth-of-type({i + 1}) .standing")
  expect standings.map(it => tab.attribute(css(it), "aria-label") else "")
    == List<Text>.filled(4, "Independent") + ["Shares 1 hazard", "Shares 2 hazards"]

  shield = tab.attribute(css(".headline path:first-child"), "d")
  expect standings.map(it => tab.attribute(css("{it} path:first-child"), "d") == shield)
    == [true, true, true, true, false, false]
}

fn quotes(tab: BrowserTab) -> List<Text> { tab.texts(css(".rung .price")) }

// What the rows read, with 20 km chosen, if the first `count` of them have one price.
fn alike(count: Int, price: Str) -> List<Text> {
  List.filled_by(count, rung => Text(if rung == 2 { price } else { "same price" }))
}

test "in a narrow strait, two straight cables count for every separation, and miss a fault" {
  tab = open_with(narrow())
  for is_painted in [false, true] {
    if is_painted {
      tab.click("Fault")
      pages.drag(tab, (38, 25), (54, 25))
      expect tab.texts(css(".exposure")) == ["Clear"]
    }

    expect quotes(tab) == alike(7, "$6,240,000") and verdict(tab)[0] == "Independent"
    expect tab.texts(css(".figures dd"))
      == ["60.0 km", "$3,120,000", "60.0 km", "$3,120,000", "120.0 km", "$6,240,000"]
    expect [".main .core", ".backup .core"].map(it => drawn_line(tab, it).map(at => at.square()))
      == [fixtures.along(10, 40, 52), fixtures.along(40, 40, 52)]
  }
}

test "a pair inside the circles counts up to its gap, and for nothing if it shares its landings" {
  tab = open_with(narrow(second_row: 20))
  expect quotes(tab)[..5] == alike(5, "$6,240,000") and not quotes(tab)[5..].has("same price")
  for name in ["West 2", "East 2"] { pages.change_landings(tab, "Remove {name}") }
  expect quotes(tab) == ["$6,364,800"] + List<Text>.filled(6, "no pair found")
}

test "a large approach doesn't make a wider strait dearer" {
  var sea = narrow(left: 34, right: 62)
  sea.approach_km = 80
  expect quotes(open_with(sea)) == alike(7, "$14,560,000")
}
