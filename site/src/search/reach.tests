// What the search is sure to find, by a flood of the chart that shares no code with it.
import ../rules/chart { ApproachKm, Chart }
import ../rules/fixtures { Patch, at, patched_strait }
import ../rules/grid { Row, Square }
import ../rules/offer
import ../rules/pair
import ../rules/route { Route }
import ../rules/separation { clearance_km_squared, is_offshore }
import ./network { Network }
import ./pairs { seek }

data Layout { patches: [Patch; 8], west: Row, east: Row, approach_km: ApproachKm }

fn Layout.chart(self) -> Chart {
  var sea = patched_strait(@patches)
  sea.start.square = at(10, @west)
  sea.finish.square = at(85, @east)
  sea.approach_km = @approach_km
  sea
}

// Whether some route touches neither forbidden ground nor a barred square. One that takes a
// slanting step touches enough squares to go round by their sides instead.
pub fn has_route(sea: Chart, is_barred: fn(Square) -> Bool) -> Bool {
  has_way(sea, (sea.start.square, sea.finish.square), is_barred)
}

pub fn has_way(sea: Chart, ends: (Square, Square), is_barred: fn(Square) -> Bool) -> Bool {
  var is_seen = List.filled(grid.square_count, false), pending: List<Square> = [ends.0]
  while pending.pop() is some(square) {
    if is_seen[square.index()] { continue }
    is_seen[square.index()] = true
    if sea.is_forbidden(square) or is_barred(square) { continue }
    if square == ends.1 { return true }
    pending.append(square.neighbors())
  }

  false
}

// For each offshore square, the square of its distance in km from the offshore part of a route.
pub fn room_beside(sea: Chart, laid: Route) -> List<Int?> {
  offshore = separation.offshore_squares(sea, laid.touched)
  grid.every_square().map(square => {
    if is_offshore(sea, square) {
      offshore.map(it => clearance_km_squared(it, square)).min()
    } else {
      none
    }
  })
}

test "a way is called closed, or a hazard unavoidable, just when it is" (layout: Layout) {
  set_time_limit(120s)
  sea = layout.chart()
  findings = seek(sea)
  is_open = has_route(sea, _ => false)
  expect (offer.choose(offer.judge(sea, findings.proposals), 0) is not none) == is_open
  for i, hazard in sea.hazards {
    can_avoid = has_route(sea, square => hazard.area.has(square))
    expect findings.unavoidable.has(i) == (is_open and not can_avoid)
  }
}

test "at each separation, the cheapest route's partner is found, and a safe one if there is one" (
  layout: Layout,
) {
  set_time_limit(120s)
  sea = layout.chart()
  path = Network(sea).cheapest(network.no_tolls()) else return
  cheapest = fixtures.laid(sea, path)
  room = room_beside(sea, cheapest)

  // Every pair shares the hazards that no route can avoid, and a safe pair shares no others.
  crossed = sea.hazards.filter(hazard => pair.touches(hazard, cheapest))
  avoidable = crossed.filter(hazard => has_route(sea, square => hazard.area.has(square)))
  for offered in offer.judge(sea, seek(sea).proposals) {
    is_close = room.map(it => it is some(km_squared) and km_squared < Int(offered.km) * offered.km)
    if has_route(sea, square => is_close[square.index()]) { expect offered.pair is not none }
    if has_route(
      sea,
      square => is_close[square.index()] or avoidable.any(it => it.area.has(square)),
    ) {
      expect offered.pair?.shared_count() == crossed.size - avoidable.size
    }
  }
}
