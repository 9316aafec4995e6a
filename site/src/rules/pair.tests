import ./fixtures { along, at, block, detour, double_strait, hazard, judged, strait }

fn detours(sea: Chart, first: Int, second: Int) -> Pair {
  judged(sea, detour(first), detour(second))
}

test "the cheaper route is the main one" {
  expect detours(strait(), 5, 0).main.path == along(30, 10, 85)
}

test "the main route is the cheaper even where it's the longer" {
  var sea = strait()
  sea.hazards = [hazard("Roads", :anchorage, block(30, 30, 60, 30))]
  for pair in [detours(sea, 5, 0), detours(sea, 0, 5)] {
    expect pair.main.path == detour(5) and pair.main.length > pair.backup.length
    expect pair.exposures == [:backup]
  }
}

test "a hazard is shared even if it touches the routes in different places" {
  var sea = strait()
  sea.hazards = [
    hazard("Clear", :fault, block(40, 0, 45, 5)),
    hazard("North", :trawling, block(40, 27, 40, 27)),
    hazard("South", :anchorage, block(40, 35, 40, 35)),
  ]
  expect detours(sea, -3, 5).exposures == [:neither, :main, :backup]
  expect detours(sea, -3, 5).is_independent()

  sea.hazards[1].area.add(at(70, 35))
  expect detours(sea, -3, 5).exposures == [:neither, :both, :backup]
  expect not detours(sea, -3, 5).is_independent()
}

test "a hazard in a shore approach counts like any other" {
  var sea = strait()
  sea.hazards = [hazard("Harbor", :anchorage, block(10, 30, 10, 30))]
  expect not detours(sea, -5, 5).is_independent()
}

test "the gap is between the edges of the squares, outside the approaches" {
  pair = detours(strait(), -2, 3)
  expect pair.span == :offshore and pair.gap.km_squared() == 20 * 20
  expect pair.keeps(20) and not pair.keeps(21)
}

test "a pair is measured all the way if just one of its routes leaves the approaches" {
  var sea = strait()
  sea.finish.square = at(10, 31)
  short: List<Square> = [at(10, 30), at(10, 31)]
  long = along(30, 10, 40) + along(31, 10, 40).reversed()
  pair = judged(sea, long, short)
  expect pair.span == :all_the_way and not pair.keeps(10)
}

test "a crossing that's all shore approach gets no credit for a gap if it shares a landing" {
  var sea = strait()
  sea.finish.square = at(10, 32)
  path = [at(10, 30), at(10, 31), at(10, 32)]
  pair = judged(sea, path, path)
  expect pair.span == :all_the_way and pair.keeps(0) and not pair.keeps(10)
}

test "a route that stays inside the approaches is measured against all of one that leaves them" {
  bulge = List.filled_by(13, i => at(40 + i, 40 - min(i, 12 - i) * 2))
  pair = judged(fixtures.narrow(), along(10, 40, 52), bulge)

  // The bulge reaches row 28, which leaves 17 squares between it and row 10.
  expect pair.span == :all_the_way and pair.keeps(85) and not pair.keeps(86)
}

test "the best pair is the cheapest of those that share the fewest hazards" {
  var sea = strait()
  pairs = [detours(sea, -5, 5), detours(sea, 0, 1), detours(sea, 0, 4)]
  expect [0, 15, 20, 50].map(km => best(pairs, u8(km))) == [some(1), some(2), some(0), none]

  sea.hazards = [hazard("Slide", :landslide, block(50, 30, 50, 31))]
  expect best([detours(sea, 0, 1), detours(sea, -20, 20)], 0) == 1
}

test "pairs are compared by the price of both routes, and not of either alone" {
  (lopsided, even) = (detours(strait(), 0, 20), detours(strait(), -3, 3))
  expect best([lopsided, even], 0) == 1
  expect best([detours(strait(), -5, 5), detours(strait(), 0, 6)], 0) == 1
}

test "one shared hazard is better than two, at any price" {
  var sea = strait()
  sea.hazards = [
    hazard("Rift", :fault, block(60, 0, 60, 59)),
    hazard("Slide", :landslide, block(50, 30, 50, 31)),
  ]
  pairs = [detours(sea, 0, 1), detours(sea, -20, 20)]
  expect pairs.map(it => it.shared_count()) == [2, 1] and pairs[0].price() < pairs[1].price()
  expect best(pairs, 0) == 1
}

type Near = Int where 0 <= it <= 5

// The path has straight, diagonal and knight's steps, all among the squares that are drawn.
test "a route touches a hazard only at corners just when it has no section in one that it touches" (
  specks: [(Near, Near); 2],
) {
  var sea = strait()
  sea.hazards = [hazard("Rift", :fault, Set.of(specks.map(((x, y)) => at(40 + x, 28 + y))))]
  bends = [at(41, 31), at(43, 32), at(44, 30), at(44, 29), at(45, 30)]
  laid = fixtures.laid(sea, along(30, 10, 40) + bends + along(30, 46, 85))
  has_section = laid.sections.any(it => it.ground.hazard is not none)
  expect touches_only_at_corners(sea.hazards[0], laid)
    == (touches(sea.hazards[0], laid) and not has_section)
}

// From the west coast along one row, then slanting to another, and along that to the east coast.
fn across(from_row: Int, to_row: Int, bend: Int = 30) -> List<Square> {
  rise = to_row - from_row
  List.filled_by(76, i => at(10 + i, from_row + rise.sign() * (i - bend).clamp(0, rise.abs())))
}

test "a pair is accepted just when it leaves no landing without a cable" {
  var sea = double_strait()
  for end in End.all {
    if each(false, true) { sea.remove_second_landing(end) }
  }

  (west, east) = ([each(20, 40), each(20, 40)], [each(20, 40), each(20, 40)])
  proposal = Proposal { first: across(west[0], east[0]), second: across(west[1], east[1]) }
  reached = Set.of(west.map(y => at(10, y)) + east.map(y => at(85, y)))
  expect (judge(sea, proposal) is not none)
    == (reached == Set.of(sea.landings().map(it => it.square)))
}

test "each route knows its landings, and the main one is the cheaper wherever it lands" {
  var sea = double_strait()
  sea.remove_second_landing(:finish)
  sea.finish.square = at(85, 40)
  pair = judged(sea, across(20, 40), across(40, 40))
  expect [pair.main, pair.backup].map(it => "{it.from.name} to {it.to.name}")
    == ["West 2 to East", "West to East"]
}

test "no separation is asked for inside a second landing's circle" {
  var sea = double_strait()
  sea.start.square = at(10, 0)
  dip = List.filled_by(40, y => at(10, y)) + List.filled_by(40, i => at(11, 39 - i))
  proposal = Proposal { first: dip + across(0, 20)[2..], second: across(40, 40) }

  // They leave that circle at (11, 32) and (18, 40), which are 30 km apart one way and 35 the
  // other.
  expect judge(sea, proposal)?.gap.whole_km() == 46
}

// Down the west coast from row 20, and then east along a row.
fn down_and_across(row: Int) -> List<Square> {
  List.filled_by(row - 20, i => at(10, 20 + i)) + across(row, 20)
}

test "an end's gap is measured from inside its circles, to the other cable inside them or out" {
  var sea = double_strait()
  sea.approach_km = 20
  expect judge(sea, Proposal { first: across(20, 20), second: across(40, 40) })
      .map(pair => End.all.map(end => pair.km_apart_at(sea, end)))
    == some([95, 95])

  // The first turns east at (10, 30), outside both circles, and 45 km from West 2's square.
  pair = judged(sea, down_and_across(30), across(40, 40))
  expect End.all.map(end => pair.km_apart_at(sea, end)) == [45, 95]
}

// This uses none of the rules' geometry.
fn plain_km_apart(sea: Chart, end: End, one: Route, other: Route) -> F64 {
  var least = 1e9
  for a in one.touched {
    is_inside = sea.landings_at(end).any(it => {
      (x, y) = (F64((a.x - it.square.x).abs()) + 0.5, F64((a.y - it.square.y).abs()) + 0.5)
      5.0 * (x * x + y * y).sqrt() <= F64(sea.approach_km)
    })

    if not is_inside { continue }
    for b in other.touched {
      (x, y) = (F64(max((a.x - b.x).abs() - 1, 0)), F64(max((a.y - b.y).abs() - 1, 0)))
      least = min(least, 5.0 * (x * x + y * y).sqrt())
    }
  }

  least
}

type Bend = Int where 1 <= it <= 44
type MiddleRow = Int where 15 <= it <= 45

test "each end's gap is what a plain measure gives" (
  rows: [MiddleRow; 4],
  bends: [Bend; 2],
  approach_km: chart.ApproachKm,
) {
  var sea = Chart { ..double_strait(), approach_km }
  for i, station in chart.Station.all {
    sea.set_landing(station, chart.Landing {
      name: station.name,
      square: at(if i < 2 { 10 } else { 85 }, rows[i]),
    })
  }

  proposal = Proposal {
    first: across(rows[0], rows[2], bend: bends[0]),
    second: across(rows[1], rows[3], bend: bends[1]),
  }

  found = judge(sea, proposal)
  expect (found is none) == (rows[0] == rows[1] or rows[2] == rows[3])
  pair = found else return
  for end in End.all {
    least = min(
      plain_km_apart(sea, end, pair.main, pair.backup),
      plain_km_apart(sea, end, pair.backup, pair.main),
    )
    expect F64(pair.km_apart_at(sea, end)) == least.floor()
  }
}
