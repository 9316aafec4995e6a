// Ways to steer a search. None of these tolls is ever part of a price that the page shows.
import ../rules/cable { Dollars }
import ../rules/chart { Chart, Hazard }
import ../rules/grid { Square }
import ../rules/separation { OwnSpan }
import ./network { closed }

// This is more than any route costs, so a search goes round a hazard if it possibly can.
const hazard_toll = 10_000_000_000

// This makes two cables part soon after they leave a landing, where no separation is required.
const crowding_toll = 100_000

pub fn avoiding(others: [Dollars], hazards: [Hazard]) -> List<Dollars> {
  var tolls: List<Dollars> = others
  for hazard in hazards {
    for square in hazard.area { charge(edit tolls, square, hazard_toll) }
  }

  tolls
}

fn charge(edit tolls: List<Dollars>, square: Square, toll: Dollars) {
  if tolls[square.index()] != closed { tolls[square.index()] += toll }
}

pub fn closing(area: Set<Square>) -> List<Dollars> {
  var tolls = network.no_tolls()
  for square in area { tolls[square.index()] = closed }
  tolls
}

// Closes the squares in a span that are less than `km` from the part of a route that's in it.
pub fn keeping_away(sea: Chart, span: OwnSpan, touched: Set<Square>, km: u8) -> List<Dollars> {
  var tolls = network.no_tolls()
  half_widths = half_widths_within(km)
  for center in touched {
    if not span.has(sea, center) { continue }
    for y in max(center.y - half_widths.size + 1, 0)..min(center.y + half_widths.size, grid.rows) {
      reach = half_widths[(y - center.y).abs()]
      for x in max(center.x - reach, 0)..=min(center.x + reach, grid.columns - 1) {
        tolls[y * grid.columns + x] = closed
      }
    }
  }

  for index in 0..grid.square_count {
    if tolls[index] == closed and not span.has(sea, Square.at(index)) { tolls[index] = 0 }
  }

  for square in touched { charge(edit tolls, square, crowding_toll) }
  tolls
}

// Adds a toll to each square that `keeping_away` would close, which is higher the nearer it is.
pub fn push_away(
  edit tolls: List<Dollars>,
  sea: Chart,
  span: OwnSpan,
  touched: Set<Square>,
  km: u8,
  toll: Dollars,
) {
  for square in touched {
    if span.has(sea, square) { charge(edit tolls, square, toll) }
  }

  for reach in grid.square_km..=Int(km) by grid.square_km {
    for index, near in keeping_away(sea, span, touched, u8(reach)) {
      if near == closed { charge(edit tolls, Square.at(index), toll) }
    }
  }
}

// The squares within `km` of one square form a disk. This gives how far it reaches to each side, on
// the middle row and then on each row further out.
fn half_widths_within(km: u8) -> List<Int> {
  corner = Square { x: 0, y: 0 }
  var half_widths = List<Int>()
  for y in 0..grid.rows {
    var x = 0
    while separation.clearance_km_squared(corner, Square { x, y }) < Int(km) * km { x += 1 }
    if x == 0 { break }
    half_widths.push(x - 1)
  }

  half_widths
}

// Walls off the line halfway between two landings, except for one gate. The gate is `aside` squares
// to one side of the direct line, or to the other if that's negative.
pub fn through_gate(start: Square, finish: Square, aside: F64) -> List<Dollars> {
  span = F64(start.distance_squared(finish)).sqrt()
  (ahead_x, ahead_y) = (F64(finish.x - start.x) / span, F64(finish.y - start.y) / span)
  grid.every_square().map(square => {
    x = F64(square.x) - F64(start.x + finish.x) / 2.0
    y = F64(square.y) - F64(start.y + finish.y) / 2.0
    is_on_wall = (x * ahead_x + y * ahead_y).abs() < 1.0
    is_in_gate = (y * ahead_x - x * ahead_y - aside).abs() <= 4.0
    if is_on_wall and not is_in_gate { closed } else { 0 }
  })
}
