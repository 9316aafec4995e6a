import ../geometry
import ../rules/grid { Square }
import ../rules/fixtures {
  Patch, at, block, double_strait, hazard, patched_strait, set_depth, strait,
}

fn offers(sea: Chart) -> List<Pair?> {
  pairs = pair.judge_all(sea, seek(sea).proposals)
  separations.map(km => pair.best(pairs, km).map(i => pairs[i]))
}

fn offer(sea: Chart, km: u8) -> Pair { offers(sea)[km / 10] else panic("no pair was found") }

test "in open water, every separation is found, and costs little more than two straight cables" {
  prices = offers(strait()).map(it => it?.price() else panic("no pair was found"))
  two_straight_cables = 2 * 375 * 52_000
  expect prices == prices.sorted()
  expect two_straight_cables < prices[0] < two_straight_cables * 101 / 100
  expect prices[6] < two_straight_cables * 110 / 100
}

test "a backup goes the long way round sooner than share a hazard" {
  var sea = strait()
  set_depth(edit sea, block(20, 20, 75, 40), 450)
  sea.hazards = [hazard("Slide", :landslide, block(47, 3, 47, 59))]
  expect offer(sea, 0).exposures == [:main]
  expect offer(sea, 0).backup.path.any(square => square.y < 3)
}

test "where each route must cross a hazard, they take one each" {
  var sea = strait()
  sea.hazards = [
    hazard("North", :trawling, block(47, 0, 48, 50)),
    hazard("South", :trawling, block(47, 51, 48, 59)),
  ]
  expect offer(sea, 20).exposures == [:main, :backup]
}

test "a hazard from edge to edge is unavoidable, and isn't worth a detour" {
  var sea = strait()
  sea.hazards = [
    hazard("Aside", :anchorage, block(30, 0, 35, 5)),
    hazard("Rift", :fault, block(47, 0, 50, 59)),
  ]
  for square in block(48, 0, 50, 3) { sea.hazards[1].area.swap_remove(square) }
  expect seek(sea).unavoidable == [1]
  expect offer(sea, 0).exposures == [:neither, :both]
  expect offer(sea, 0).main.length == 3750
}

test "a channel allows only the separations that fit in it" {
  sea = fixtures.channel(27, 32)
  expect offers(sea).map(it => it is not none) == [true, true, true, false, false, false, false]
}

// There are seven squares between the two walls, so routes along their sides are 25 km apart.
test "a winding channel allows a separation that takes each route along one of its sides" {
  var sea = strait()
  sea.protected = block(36, 0, 39, 45)
  for square in block(47, 14, 50, 59) { sea.protected.add(square) }
  expect offers(sea).map(it => it is not none) == [true, true, true, false, false, false, false]
}

test "nothing is proposed if the way is blocked, or a landing isn't on a shore" {
  var blocked = strait(), adrift = strait(), doubled = strait()
  blocked.protected = block(47, 0, 47, 59)
  adrift.start.square = at(20, 30)
  doubled.start.square = doubled.finish.square
  for sea in [blocked, adrift, doubled] {
    expect seek(sea) == Findings { cut_off: [:start, :finish] }
  }
}

test "whenever there's a route, there's a pair, and every proposal may be laid" (
  patches: [Patch; 8],
) {
  set_time_limit(120s)
  sea = patched_strait(patches)
  proposals = seek(sea).proposals
  expect proposals.is_empty() == (Network(sea).cheapest(network.no_tolls()) is none)
  expect pair.judge_all(sea, proposals).size == proposals.size
}

// These look at points along the line itself, and use none of the rules' geometry.
fn squares_under(laid: Route) -> List<Square> {
  List.filled_by((laid.path.size - 1) * 9, i => {
    (from, to) = (geometry.center(laid.path[i / 9]), geometry.center(laid.path[i / 9 + 1]))
    from.toward(to, F64(i % 9) / 9.0).square()
  })
}

fn runs_through(laid: Route, area: Set<Square>) -> Bool {
  squares_under(laid).any(square => area.has(square))
}

test "no line runs over forbidden ground, and no hazard lies under both of an independent pair" (
  patches: [Patch; 8],
) {
  set_time_limit(120s)
  sea = patched_strait(patches)
  for found in offers(sea).filter_map(it => it) {
    for laid in [found.main, found.backup] {
      expect squares_under(laid).all(square => sea.depth(square) > 0)
      expect not runs_through(laid, sea.protected)
    }

    if found.is_independent() {
      expect not sea.hazards.any(
        it => runs_through(found.main, it.area) and runs_through(found.backup, it.area)
      )
    }
  }
}

test "if one route can miss every hazard, an independent pair is found" (patches: [Patch; 8]) {
  set_time_limit(120s)
  sea = patched_strait(patches)
  var hazardous = Set<Square>()
  for it in sea.hazards {
    for square in it.area { hazardous.add(square) }
  }

  if Network(sea).cheapest(tolls.closing(hazardous)) is not none {
    expect offer(sea, 0).is_independent()
  }
}

fn landings_of(found: Pair) -> List<Text> {
  [found.main, found.backup].map(it => "{it.from.name} to {it.to.name}").sorted()
}

test "the landings are paired whichever way is cheaper, or open" {
  var sea = double_strait()
  expect landings_of(offer(sea, 20)) == ["West 2 to East 2", "West to East"]
  sea.finish.square = at(85, 40)
  sea.set_landing(:second_finish, chart.Landing { name: "East 2", square: at(85, 20) })
  if each(false, true) { sea.protected = block(0, 30, 95, 30) }
  expect offers(sea).map(it => it?.price()) == List.filled(7, some(39_000_000))
  expect landings_of(offer(sea, 20)) == ["West 2 to East", "West to East 2"]
}

test "a hazard is unavoidable only if neither cable can avoid it, however they're paired" {
  var sea = double_strait()
  sea.hazards = [
    hazard("Corners", :anchorage, Set.of([at(10, 20), at(85, 40)])),
    hazard("North", :fault, block(47, 0, 47, 30)),
    hazard("Both Easts", :anchorage, Set.of([at(85, 20), at(85, 40)])),
  ]
  expect seek(sea).unavoidable == [2]

  // Now West can only be paired with East, and its cable can't miss North.
  sea.protected = block(0, 30, 95, 30)
  expect seek(sea).unavoidable == [0, 2]
}

test "two landings on one square, as a file may have them, don't count as two" {
  var sea = double_strait()
  sea.finish.square = at(85, 40)
  expect seek(sea).proposals.is_empty() and seek(sea).cut_off.has(:second_finish)
}
