import test_tabs { BrowserTab, css }
import ../geometry { Point }
import ../pages { choose_separation, digits, drawn_line, open_with, samples, settle, verdict }
import ../rules/fixtures { block, hazard, set_depth, strait }

with test_tabs

fn total(tab: BrowserTab) -> Int { digits(tab.texts(css(".sum dd"))[1]) }

fn offshore_points(tab: BrowserTab, selector: Str) -> List<Point> {
  landings = [Point { x: 52.5, y: 152.5 }, Point { x: 427.5, y: 152.5 }]
  samples(drawn_line(tab, selector)).filter(point => landings.all(it => it.distance(point) > 40.0))
}

test "each wider separation costs what its row said, and the lines drawn are that far apart" {
  tab = open_with(strait())
  (base, quoted) = (total(tab), tab.texts(css(".rung .price")))
  expect digits(quoted[2]) == base and quoted[0].starts_with("−")
  for rung in 3..=6 {
    choose_separation(tab, "{rung * 10} km")
    expect quoted[rung].starts_with("+") and total(tab) == base + digits(quoted[rung])
    backup = offshore_points(tab, ".backup .core")
    expect offshore_points(tab, ".main .core")
      .all(a => backup.all(b => a.distance(b) >= F64(rung * 10)))
  }
}

test "the separation is remembered" {
  tab = open_with(strait())
  choose_separation(tab, "40 km")
  tab.reload()
  settle()
  expect tab.texts(css(".apart")) == ["Offshore, these stay at least 40 km apart."]
}

test "pointing at another separation sketches its routes" {
  tab = open_with(strait())
  tab.hover(css(".rung .name", text: "50 km"))
  sketched = drawn_line(tab, ".preview.backup")
  expect sketched != drawn_line(tab, ".backup .core")
  choose_separation(tab, "50 km")
  expect sketched == drawn_line(tab, ".backup .core") and tab.count(css(".preview")) == 0
}

test "a separation that doesn't fit falls back to the widest that does" {
  var sea = strait()
  set_depth(edit sea, block(45, 0, 50, 26), -10)
  set_depth(edit sea, block(45, 33, 50, 59), -10)
  tab = open_with(sea)
  choose_separation(tab, "60 km")
  expect tab.texts(css(".rung .price"))[3..] == List.filled(4, "no pair found")
  expect tab.texts(css(".apart"))
    == ["No pair 60 km apart was found. Offshore, these stay at least 20 km apart."]
}

test "a wider pair that has to share a hazard is flagged" {
  var sea = strait()
  set_depth(edit sea, block(45, 0, 50, 24), -10)
  set_depth(edit sea, block(45, 35, 50, 59), -10)
  sea.hazards = [hazard("Slide", :landslide, block(45, 25, 50, 26))]
  for square in block(45, 33, 50, 34) { sea.hazards[0].area.add(square) }
  tab = open_with(sea)
  expect tab.count(css(".standing")) == 5 and tab.count(css(".standing.shares")) == 1
  choose_separation(tab, "40 km")
  expect verdict(tab) == ["Not independent", "Slide could cut both routes."]
  expect tab.texts(css(".advice")) == ["There's an independent pair at 30 km."]
}

test "the bars grow with the price, from the cheapest to the dearest" {
  tab = open_with(strait())
  widths = List.filled_by(
    7,
    i => digits(tab.attribute(css(".rung:nth-of-type({i + 1}) .bar"), "style") else ""),
  )
  expect widths == widths.sorted() and widths[0] == 4 and widths[6] == 100
}
