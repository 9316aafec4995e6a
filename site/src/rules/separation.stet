// How far apart two routes stay. Gaps are measured between the nearest edges of the squares that
// the routes touch, so the cables themselves are never closer than the page says.
import ./chart { Chart, End, Station }
import ./grid { Square, square_km }
import ./plane { Point, holds, is_outside }

// Where two routes come closest, over the whole of them or over some part.
pub data Gap { main: Square, backup: Square }

pub fn Gap.km_squared(self) -> Int { clearance_km_squared(@main, @backup) }

// This rounds down, so that a gap is never overstated.
pub fn Gap.whole_km(self) -> Int {
  claim result >= 0
  claim result * result <= clearance_km_squared(@main, @backup) < (result + 1) * (result + 1)

  @km_squared().isqrt()
}

// These squares are 20 km apart one way and 5 km the other, which makes 20.6 km.
expect Gap { main: Square { x: 0, y: 0 }, backup: Square { x: 5, y: 2 } }.whole_km() == 20

pub fn clearance_km_squared(a: Square, b: Square) -> Int {
  across = max((a.x - b.x).abs() - 1, 0) * square_km
  down = max((a.y - b.y).abs() - 1, 0) * square_km
  across * across + down * down
}

// Whether a square is wholly inside one of an end's approach circles.
pub fn is_inshore(sea: Chart, end: End, square: Square) -> Bool {
  not reaches_beyond(square, sea.first_landing(end).square, sea.approach_km)
    or (sea.square_of(end.second()) is some(center)
      and not reaches_beyond(square, center, sea.approach_km))
}

// Whether any part of a square is outside the approach to each landing.
pub fn is_offshore(sea: Chart, square: Square) -> Bool {
  not is_inshore(sea, :start, square) and not is_inshore(sea, :finish, square)
}

// The lengths here are doubled, since the square's far corner is half a square past its center.
fn reaches_beyond(square: Square, center: Square, km: chart.ApproachKm) -> Bool {
  across = (2 * (square.x - center.x).abs() + 1) * square_km
  down = (2 * (square.y - center.y).abs() + 1) * square_km
  across * across + down * down > 4 * km * km
}

// Only circles of opposite ends count, and those that only touch don't overlap.
pub fn approaches_overlap(sea: Chart) -> Bool {
  sea.landings_at(:start).any(from => sea.landings_at(:finish).any(to => {
    km_squared = from.square.distance_squared(to.square) * square_km * square_km
    km_squared < 4 * sea.approach_km * sea.approach_km
  }))
}

// Which squares a gap covers. It's always between a square of one route and a square of the other.
pub type Span =
  | all_the_way  // Any two.
  | offshore     // Two that are both offshore.
  | edge         // Two of which at least one is offshore.
  | near(End)    // Two of which at least one is inside that end's circles.

// The spans over which a pair can earn a separation.
pub type OwnSpan = Span where it is :all_the_way | :offshore

pub spec fn Span.covers(self, sea: Chart, a: Square, b: Square) -> Bool {
  match self {
    :all_the_way => true
    :offshore => is_offshore(sea, a) and is_offshore(sea, b)
    :edge => is_offshore(sea, a) or is_offshore(sea, b)
    :near(end) => is_inshore(sea, end, a) or is_inshore(sea, end, b)
  }
}

// Whether a square is one of those that a span is measured from.
pub fn Span.has(self, sea: Chart, square: Square) -> Bool {
  claim result == @covers(sea, square, square)

  match self {
    :all_the_way => true
    :offshore | :edge => is_offshore(sea, square)
    :near(end) => is_inshore(sea, end, square)
  }
}

fn Span.among(self, sea: Chart, squares: Set<Square>) -> List<Square> {
  claim every square: Square {
    result.has(square) == (squares.has(square) and @has(sea, square))
  }

  var found = List<Square>()
  for square in squares {
    if @has(sea, square) { found.push(square) }
  }

  found
}

// Where two routes come closest in a span. Returns none if it covers no two of their squares.
pub fn gap_in(sea: Chart, span: Span, main: Set<Square>, backup: Set<Square>) -> Gap? {
  claim if result is some(gap) {
    main.has(gap.main) and backup.has(gap.backup) and span.covers(sea, gap.main, gap.backup)
  }

  claim every a: Square {
    every b: Square {
      if main.has(a) and backup.has(b) and span.covers(sea, a, b) {
        result is some(gap) and gap.km_squared() <= clearance_km_squared(a, b)
      }
    }
  }

  (of_main, of_backup) = (span.among(sea, main), span.among(sea, backup))
  if span is :all_the_way | :offshore { return narrowest_gap(of_main, of_backup) }

  // In the other spans, one of the two squares may be anywhere.
  from_main = narrowest_gap(of_main, Span.all_the_way.among(sea, backup))
  from_backup = narrowest_gap(Span.all_the_way.among(sea, main), of_backup)
  first = from_main else return from_backup
  second = from_backup else return first
  if second.km_squared() < first.km_squared() { second } else { first }
}

// Returns none if either route has no squares to measure from.
fn narrowest_gap(main: [Square], backup: [Square]) -> Gap? {
  claim (result is none) == (main.is_empty() or backup.is_empty())
  claim if result is some(gap) {
    main.has(gap.main) and backup.has(gap.backup) and every a in main {
      every b in backup { gap.km_squared() <= clearance_km_squared(a, b) }
    }
  }

  var gap = Gap { main: try main.first(), backup: try backup.first() }
  for a in main {
    for b in backup {
      if clearance_km_squared(a, b) < gap.km_squared() { gap = Gap { main: a, backup: b } }
    }
  }

  gap
}

// Wherever two cables lie in their squares, they're at least the clearance apart.
pub proof fn clearance_is_never_overstated(
  a: Square,
  b: Square,
  in_a: Point,
  in_b: Point,
  grain: Int,
) {
  require grain > 0 and holds(a, in_a, grain) and holds(b, in_b, grain)
  claim plane.are_apart(in_a, in_b, clearance_km_squared(a, b), grain)

  squaring_keeps_order(max((a.x - b.x).abs() - 1, 0) * grain, in_a.x - in_b.x)
  squaring_keeps_order(max((a.y - b.y).abs() - 1, 0) * grain, in_a.y - in_b.y)
}

// The two squares really do come that close.
pub proof fn clearance_is_never_understated(a: Square, b: Square) {
  spec (dx, dy) = ((b.x - a.x).sign(), (b.y - a.y).sign())
  spec in_a = Point { x: 2 * a.x + dx, y: 2 * a.y + dy }
  spec in_b = Point { x: 2 * b.x - dx, y: 2 * b.y - dy }
  claim holds(a, in_a, 2) and holds(b, in_b, 2)
  claim not plane.are_apart(in_a, in_b, clearance_km_squared(a, b) + 1, 2)
}

pub spec fn is_away_from_shore(sea: Chart, point: Point, grain: Int) -> Bool {
  every station: Station {
    if sea.square_of(station) is some(center) { is_outside(point, center, sea.approach_km, grain) }
  }
}

// No point outside the circles round the landings is let off as part of an approach.
pub proof fn approach_is_never_overstated(sea: Chart, square: Square, point: Point, grain: Int) {
  require grain > 0 and holds(square, point, grain) and is_away_from_shore(sea, point, grain)
  claim is_offshore(sea, square)

  // If any point of the square is outside a circle, so is its corner furthest from that landing.
  far_corner_is_furthest(square, point, sea.start.square, sea.approach_km, grain)
  far_corner_is_furthest(square, point, sea.finish.square, sea.approach_km, grain)

  // The same goes for the circle of each second landing.
  if sea.second_start is some(landing) {
    far_corner_is_furthest(square, point, landing.square, sea.approach_km, grain)
  }

  if sea.second_finish is some(landing) {
    // This is the last of the four circles.
    far_corner_is_furthest(square, point, landing.square, sea.approach_km, grain)
  }
}

// A square counts at an end only if all of it is inside one of that end's circles.
pub proof fn inshore_is_inside_a_circle(
  sea: Chart,
  end: End,
  square: Square,
  point: Point,
  grain: Int,
) {
  require grain > 0 and holds(square, point, grain) and is_inshore(sea, end, square)
  claim any center: Square {
    chart.has_landing_at(sea, end, center) and not is_outside(point, center, sea.approach_km, grain)
  }

  first = sea.first_landing(end).square
  if is_outside(point, first, sea.approach_km, grain) {
    far_corner_is_furthest(square, point, first, sea.approach_km, grain)
    if sea.square_of(end.second()) is some(second)
        and is_outside(point, second, sea.approach_km, grain) {
      far_corner_is_furthest(square, point, second, sea.approach_km, grain)
    }
  }
}

// A square that's wholly inside one of an end's circles always counts at that end, and is let off
// the separation.
pub proof fn approach_is_never_understated(sea: Chart, square: Square, end: End, center: Square) {
  spec corner = Point {
    x: 2 * square.x + if square.x < center.x { -1 } else { 1 },
    y: 2 * square.y + if square.y < center.y { -1 } else { 1 },
  }

  require chart.has_landing_at(sea, end, center) and not is_inshore(sea, end, square)

  claim holds(square, corner, 2) and is_outside(corner, center, sea.approach_km, 2)
}

proof fn far_corner_is_furthest(
  square: Square,
  point: Point,
  center: Square,
  km: chart.ApproachKm,
  grain: Int,
) {
  require grain > 0 and holds(square, point, grain) and is_outside(point, center, km, grain)
  claim reaches_beyond(square, center, km)

  squaring_keeps_order(
    2 * (point.x - center.x * grain),
    (2 * (square.x - center.x).abs() + 1) * grain,
  )
  squaring_keeps_order(
    2 * (point.y - center.y * grain),
    (2 * (square.y - center.y).abs() + 1) * grain,
  )
}

proof fn squaring_keeps_order(small: Int, large: Int) {
  require small.abs() <= large.abs()
  claim small * small <= large * large
}
