import ./fixtures { along, at, block, detour, double_strait, hazard, strait }

fn judged(sea: Chart, first: Int, second: Int) -> Pair {
  judge(sea, Proposal { first: detour(first), second: detour(second) }) else panic("it was refused")
}

test "the cheaper route is the main one" {
  expect judged(strait(), 5, 0).main.path == along(30, 10, 85)
}

test "the main route is the cheaper even where it's the longer" {
  var sea = strait()
  sea.hazards = [hazard("Roads", :anchorage, block(30, 30, 60, 30))]
  for pair in [judged(sea, 5, 0), judged(sea, 0, 5)] {
    expect pair.main.path == detour(5) and pair.main.length > pair.backup.length
    expect pair.exposures == [:backup]
  }
}

test "a hazard is shared even if it touches the routes in different places" {
  var sea = strait()
  sea.hazards = [
    hazard("Clear", :fault, block(40, 0, 45, 5)),
    hazard("North", :trawling, block(40, 27, 40, 27)),
    hazard("South", :anchorage, block(40, 35, 40, 35)),
  ]
  expect judged(sea, -3, 5).exposures == [:neither, :main, :backup]
  expect judged(sea, -3, 5).is_independent()

  sea.hazards[1].area.add(at(70, 35))
  expect judged(sea, -3, 5).exposures == [:neither, :both, :backup]
  expect not judged(sea, -3, 5).is_independent()
}

test "a hazard in a shore approach counts like any other" {
  var sea = strait()
  sea.hazards = [hazard("Harbor", :anchorage, block(10, 30, 10, 30))]
  expect not judged(sea, -5, 5).is_independent()
}

test "the gap is between the edges of the squares, outside the approaches" {
  pair = judged(strait(), -2, 3)
  expect pair.gap?.km_squared() == 20 * 20
  expect pair.keeps(20) and not pair.keeps(21)
}

test "a pair has no gap if just one of its routes leaves the approaches" {
  var sea = strait()
  sea.finish.square = at(10, 31)
  short: List<Square> = [at(10, 30), at(10, 31)]
  long = along(30, 10, 40) + along(31, 10, 40).reversed()
  pair = judge(sea, Proposal { first: long, second: short }) else panic("it was refused")
  expect pair.gap is none and not pair.keeps(10)
}

test "a crossing that's all shore approach has no gap, and gets no credit for one" {
  var sea = strait()
  sea.finish.square = at(10, 32)
  path = [at(10, 30), at(10, 31), at(10, 32)]
  pair = judge(sea, Proposal { first: path, second: path }) else panic("it was refused")
  expect pair.gap is none and pair.keeps(0) and not pair.keeps(10)
}

test "the best pair is the cheapest of those that share the fewest hazards" {
  var sea = strait()
  pairs = [judged(sea, -5, 5), judged(sea, 0, 1), judged(sea, 0, 4)]
  expect [0, 15, 20, 50].map(km => best(pairs, u8(km))) == [some(1), some(2), some(0), none]

  sea.hazards = [hazard("Slide", :landslide, block(50, 30, 50, 31))]
  expect best([judged(sea, 0, 1), judged(sea, -20, 20)], 0) == 1
}

test "pairs are compared by the price of both routes, and not of either alone" {
  (lopsided, even) = (judged(strait(), 0, 20), judged(strait(), -3, 3))
  expect best([lopsided, even], 0) == 1
  expect best([judged(strait(), -5, 5), judged(strait(), 0, 6)], 0) == 1
}

test "one shared hazard is better than two, at any price" {
  var sea = strait()
  sea.hazards = [
    hazard("Rift", :fault, block(60, 0, 60, 59)),
    hazard("Slide", :landslide, block(50, 30, 50, 31)),
  ]
  pairs = [judged(sea, 0, 1), judged(sea, -20, 20)]
  expect pairs.map(it => it.shared_count()) == [2, 1] and pairs[0].price() < pairs[1].price()
  expect best(pairs, 0) == 1
}

type Near = Int where 0 <= it <= 5

// The path has straight, diagonal and knight's steps, all among the squares that are drawn.
test "a route touches a hazard only at corners just when it has no section in one that it touches" (
  specks: [(Near, Near); 2],
) {
  var sea = strait()
  sea.hazards = [hazard("Rift", :fault, Set.of(specks.map(((x, y)) => at(40 + x, 28 + y))))]
  bends = [at(41, 31), at(43, 32), at(44, 30), at(44, 29), at(45, 30)]
  laid = route.lay(sea, along(30, 10, 40) + bends + along(30, 46, 85)) else panic("it was refused")
  has_section = laid.sections.any(it => it.ground.hazard is not none)
  expect touches_only_at_corners(sea.hazards[0], laid)
    == (touches(sea.hazards[0], laid) and not has_section)
}

// From the west coast on one row to the east coast on another.
fn across(from_row: Int, to_row: Int) -> List<Square> {
  rise = to_row - from_row
  List.filled_by(76, i => at(10 + i, from_row + rise.sign() * (i - 30).clamp(0, rise.abs())))
}

test "a pair is accepted just when it leaves no landing without a cable" {
  var sea = double_strait()
  for end in End.all {
    if each(false, true) { sea.remove_second_landing(end) }
  }

  (west, east) = ([each(20, 40), each(20, 40)], [each(20, 40), each(20, 40)])
  proposal = Proposal { first: across(west[0], east[0]), second: across(west[1], east[1]) }
  reached = Set.of(west.map(y => at(10, y)) + east.map(y => at(85, y)))
  expect (judge(sea, proposal) is not none)
    == (reached == Set.of(sea.landings().map(it => it.square)))
}

test "each route knows its landings, and the main one is the cheaper wherever it lands" {
  var sea = double_strait()
  sea.remove_second_landing(:finish)
  sea.finish.square = at(85, 40)
  proposal = Proposal { first: across(20, 40), second: across(40, 40) }
  pair = judge(sea, proposal) else panic("it was refused")
  expect [pair.main, pair.backup].map(it => "{it.from.name} to {it.to.name}")
    == ["West 2 to East", "West to East"]
}

test "no separation is asked for inside a second landing's circle" {
  var sea = double_strait()
  sea.start.square = at(10, 0)
  dip = List.filled_by(40, y => at(10, y)) + List.filled_by(40, i => at(11, 39 - i))
  proposal = Proposal { first: dip + across(0, 20)[2..], second: across(40, 40) }

  // They leave that circle at (11, 32) and (18, 40), which are 30 km apart one way and 35 the
  // other.
  expect judge(sea, proposal)?.gap?.whole_km() == 46
}
