// How far apart two routes stay. Gaps are measured between the nearest edges of the squares that
// the routes touch, so the cables themselves are never closer than the page says.
import ./chart { Chart }
import ./grid { Square, square_km }

// Where two routes come closest outside the shore approaches.
pub data Gap { main: Square, backup: Square }

pub fn Gap.km_squared(self) -> Int { clearance_km_squared(@main, @backup) }

// This rounds down, so that a gap is never overstated.
pub fn Gap.whole_km(self) -> Int {
  claim result >= 0
  claim result * result <= clearance_km_squared(@main, @backup) < (result + 1) * (result + 1)

  @km_squared().isqrt()
}

// These squares are 20 km apart one way and 5 km the other, which makes 20.6 km.
expect Gap { main: Square { x: 0, y: 0 }, backup: Square { x: 5, y: 2 } }.whole_km() == 20

pub fn clearance_km_squared(a: Square, b: Square) -> Int {
  across = max((a.x - b.x).abs() - 1, 0) * square_km
  down = max((a.y - b.y).abs() - 1, 0) * square_km
  across * across + down * down
}

// Whether any part of a square is outside the approach to each landing.
pub fn is_offshore(sea: Chart, square: Square) -> Bool {
  reaches_beyond(square, sea.start.square, sea.approach_km)
    and reaches_beyond(square, sea.finish.square, sea.approach_km)
}

// The lengths here are doubled, since the square's far corner is half a square past its center.
fn reaches_beyond(square: Square, center: Square, km: chart.ApproachKm) -> Bool {
  across = (2 * (square.x - center.x).abs() + 1) * square_km
  down = (2 * (square.y - center.y).abs() + 1) * square_km
  across * across + down * down > 4 * km * km
}

pub fn offshore_squares(sea: Chart, squares: Set<Square>) -> List<Square> {
  claim every square: Square {
    result.has(square) == (squares.has(square) and is_offshore(sea, square))
  }

  var offshore = List<Square>()
  for square in squares {
    if is_offshore(sea, square) { offshore.push(square) }
  }

  offshore
}

// Returns none if either route has no squares to measure from.
pub fn narrowest_gap(main: [Square], backup: [Square]) -> Gap? {
  claim (result is none) == (main.is_empty() or backup.is_empty())
  claim if result is some(gap) {
    main.has(gap.main) and backup.has(gap.backup) and every a in main {
      every b in backup { gap.km_squared() <= clearance_km_squared(a, b) }
    }
  }

  var gap = Gap { main: try main.first(), backup: try backup.first() }
  for a in main {
    for b in backup {
      if clearance_km_squared(a, b) < gap.km_squared() { gap = Gap { main: a, backup: b } }
    }
  }

  gap
}

// A point on the chart, in meters from the center of its first square.
pub spec data Point { x: Int, y: Int }

spec fn holds(square: Square, point: Point) -> Bool {
  (point.x - square.x * 5000).abs() <= 2500 and (point.y - square.y * 5000).abs() <= 2500
}

spec fn meters_squared(a: Point, b: Point) -> Int {
  (a.x - b.x) * (a.x - b.x) + (a.y - b.y) * (a.y - b.y)
}

// Wherever two cables lie in their squares, they're at least the clearance apart.
pub proof fn clearance_is_never_overstated(a: Square, b: Square, in_a: Point, in_b: Point) {
  require holds(a, in_a) and holds(b, in_b)
  claim meters_squared(in_a, in_b) >= clearance_km_squared(a, b) * 1_000_000

  squaring_keeps_order(max((a.x - b.x).abs() - 1, 0) * 5000, in_a.x - in_b.x)
  squaring_keeps_order(max((a.y - b.y).abs() - 1, 0) * 5000, in_a.y - in_b.y)
}

// No point outside the circle round a landing is let off as part of its approach.
pub proof fn approach_is_never_overstated(
  square: Square,
  point: Point,
  center: Square,
  km: chart.ApproachKm,
) {
  require holds(square, point)
  require meters_squared(point, Point { x: center.x * 5000, y: center.y * 5000 })
    > km * km * 1_000_000
  claim reaches_beyond(square, center, km)

  squaring_keeps_order(point.x - center.x * 5000, (2 * (square.x - center.x).abs() + 1) * 2500)
  squaring_keeps_order(point.y - center.y * 5000, (2 * (square.y - center.y).abs() + 1) * 2500)
}

proof fn squaring_keeps_order(small: Int, large: Int) {
  require small.abs() <= large.abs()
  claim small * small <= large * large
}
