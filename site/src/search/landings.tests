// The search on seas with second landings, against a flood of the chart.
import ../rules/chart { ApproachKm, Chart, Landing, Station }
import ../rules/fixtures { Patch, at, block, hazard, patched_strait }
import ../rules/grid { Row, Square }
import ../rules/offer
import ./network { Network }
import ./pairs { seek }
import ./reach { expect_partners, has_way }

type Doubled = west | east | both

data Layout {
  patches: [Patch; 5],
  doubled: Doubled,
  rows: [Row; 4],
  // A protected row, which parts the sea in two.
  wall: Row?,
  // Which landings lie in one anchorage.
  is_covered: [Bool; 4],
  approach_km: ApproachKm,
}

fn Layout.chart(self) -> Chart {
  var sea = patched_strait(@patches)
  sea.approach_km = @approach_km
  if @wall is some(y) { sea.protected.add_all(block(0, y, 95, y)) }
  sea.start.square = at(10, @rows[0])
  sea.finish.square = at(85, @rows[1])
  if @doubled != :east {
    sea.second_start = Landing { name: "West 2", square: at(10, @rows[2]) }
  }

  if @doubled != :west {
    sea.second_finish = Landing { name: "East 2", square: at(85, @rows[3]) }
  }

  for station in Station.all { sea.settle(station) }
  covered = Station.all.filter(it => @is_covered[Int(it)]).filter_map(it => sea.square_of(it))
  sea.hazards.push(hazard("Roads", :anchorage, Set.of(covered)))
  sea
}

type Ends = (Square, Square)

// The ends of one cable and then of the other, for each way of laying both, in either order.
fn open_pairings(sea: Chart) -> List<(Ends, Ends)> {
  west = [sea.start.square, sea.second_start?.square else sea.start.square]
  east = [sea.finish.square, sea.second_finish?.square else sea.finish.square]
  [(0, 0), (0, 1), (1, 0), (1, 1)]
    .map(((w, e)) => ((west[w], east[e]), (west[1 - w], east[1 - e])))
    .filter(((one, other)) => has_way(sea, one, _ => false) and has_way(sea, other, _ => false))
}

test "a landing is called cut off, or a hazard unavoidable, just when it is" (layout: Layout) {
  set_time_limit(180s)
  sea = layout.chart()
  (findings, pairings) = (seek(sea), open_pairings(sea))
  expect findings.cut_off == Station.all.filter(station => {
    here = sea.square_of(station) else return false
    others = sea.landings().filter(it => it.square.x != here.x)
    not others.any(it => has_way(sea, (here, it.square), _ => false))
  })

  offers = offer.judge(sea, findings.proposals)
  expect (offers[0].pair is none) == pairings.is_empty()
    and pairings.is_empty() != findings.cut_off.is_empty()
  for found in offers.filter_map(it => it.pair) {
    tips = [found.main.path, found.backup.path].flat_map(path => [path[0], path[path.size - 1]])
    expect Set.of(tips) == Set.of(sea.landings().map(it => it.square))
  }

  for i, it in sea.hazards {
    can_avoid = pairings.any(((one, _)) => has_way(sea, one, square => it.area.has(square)))
    expect findings.unavoidable.has(i) == (not pairings.is_empty() and not can_avoid)
  }
}

test "however they're paired, a cheapest route's partner is found, and a safe one if there is one" (
  layout: Layout,
) {
  set_time_limit(180s)
  sea = layout.chart()
  (offers, prices) = (offer.judge(sea, seek(sea).proposals), Network(sea))
  for (one, other) in open_pairings(sea) {
    path = prices.between(one.0, one.1).cheapest(network.no_tolls()) else panic("there's a way")
    for safe in expect_partners(sea, offers, fixtures.laid(sea, path), other) {
      // Another way of pairing the landings may share fewer.
      expect safe.found_shares <= safe.partner_shares
    }
  }
}
