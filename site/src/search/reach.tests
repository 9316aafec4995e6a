// What the search is sure to find, by a flood of the chart that shares no code with it.
import ../rules/chart { ApproachKm, Chart }
import ../rules/fixtures { Patch, at, laid, patched_strait }
import ../rules/grid { Row, Square }
import ../rules/offer { Offer }
import ../rules/pair
import ../rules/route { Route }
import ../rules/separation { clearance_km_squared, is_offshore }
import ./network { Network }
import ./pairs { seek }

data Layout { patches: [Patch; 8], west: Row, east: Row, approach_km: ApproachKm }

fn Layout.chart(self) -> Chart {
  var sea = patched_strait(@patches)
  sea.start.square = at(10, @west)
  sea.finish.square = at(85, @east)
  sea.approach_km = @approach_km
  sea
}

// Whether some route touches neither forbidden ground nor a barred square. One that takes a
// slanting step touches enough squares to go round by their sides instead.
pub fn has_route(sea: Chart, is_barred: fn(Square) -> Bool) -> Bool {
  has_way(sea, (sea.start.square, sea.finish.square), is_barred)
}

pub fn has_way(sea: Chart, ends: (Square, Square), is_barred: fn(Square) -> Bool) -> Bool {
  var is_seen = List.filled(grid.square_count, false), pending: List<Square> = [ends.0]
  while pending.pop() is some(square) {
    if is_seen[square.index()] { continue }
    is_seen[square.index()] = true
    if sea.is_forbidden(square) or is_barred(square) { continue }
    if square == ends.1 { return true }
    pending.append(square.neighbors())
  }

  false
}

// For each offshore square, the square of its distance in km from the offshore part of a route.
pub fn room_beside(sea: Chart, laid: Route) -> List<Int?> {
  offshore = laid.touched.keys().filter(it => is_offshore(sea, it))
  grid.every_square().map(square => {
    if is_offshore(sea, square) {
      offshore.map(it => clearance_km_squared(it, square)).min()
    } else {
      none
    }
  })
}

// How many hazards the pair that was found shares, and how many a route and its safe partner do.
pub data Safe { found_shares: Int, partner_shares: Int }

// Expects a pair at each separation that leaves room for a route's partner between two squares.
// Returns a Safe for each at which that partner can also miss all the route's avoidable hazards.
pub fn expect_partners(
  sea: Chart,
  offers: [Offer],
  fixed: Route,
  ends: (Square, Square),
) -> List<Safe> {
  room = room_beside(sea, fixed)
  crossed = sea.hazards.filter(hazard => pair.touches(hazard, fixed))
  avoidable = crossed.filter(hazard => has_way(sea, ends, square => hazard.area.has(square)))
  var safe = List<Safe>()
  for offered in offers {
    is_close = room.map(it => it is some(km_squared) and km_squared < Int(offered.km) * offered.km)
    if not has_way(sea, ends, square => is_close[square.index()]) { continue }
    found = offered.pair else panic("no pair was found at {offered.km} km")
    is_safe = has_way(sea, ends, square => {
      is_close[square.index()] or avoidable.any(it => it.area.has(square))
    })

    if is_safe {
      safe.push(Safe {
        found_shares: found.shared_count(),
        partner_shares: crossed.size - avoidable.size,
      })
    }
  }

  safe
}

test "a way is called closed, or a hazard unavoidable, just when it is" (layout: Layout) {
  set_time_limit(120s)
  sea = layout.chart()
  findings = seek(sea)
  is_open = has_route(sea, _ => false)
  expect (offer.choose(offer.judge(sea, findings.proposals), 0) is not none) == is_open
  for i, hazard in sea.hazards {
    can_avoid = has_route(sea, square => hazard.area.has(square))
    expect findings.unavoidable.has(i) == (is_open and not can_avoid)
  }
}

test "at each separation, the cheapest route's partner is found, and a safe one if there is one" (
  layout: Layout,
) {
  set_time_limit(120s)
  sea = layout.chart()
  path = Network(sea).cheapest(network.no_tolls()) else return
  offers = offer.judge(sea, seek(sea).proposals)
  for safe in expect_partners(sea, offers, laid(sea, path), (sea.start.square, sea.finish.square)) {
    // With one landing at each end, no pair can share fewer.
    expect safe.found_shares == safe.partner_shares
  }
}
