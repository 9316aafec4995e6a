// The chart as a plane of points, for proofs alone. The code goes by whole squares, and this is
// what its answers are held to.
import ./grid { Square }

// A point is counted from the center of the first square, in parts of which `grain` make a square's
// side. The claims hold at every grain, so they leave out no point whose coordinates are fractions.
pub spec data Point { x: Int, y: Int }

// A square holds its edges and corners too.
pub spec fn holds(square: Square, point: Point, grain: Int) -> Bool {
  2 * (point.x - square.x * grain).abs() <= grain
    and 2 * (point.y - square.y * grain).abs() <= grain
}

// The point that's `part / grain` of the way from the center of one square to that of another.
pub spec fn between(from: Square, to: Square, part: Int, grain: Int) -> Point {
  Point { x: from.x * grain + (to.x - from.x) * part, y: from.y * grain + (to.y - from.y) * part }
}

// A square is 5 km wide, and this counts in parts of which `grain` make a kilometer.
spec fn distance_squared(a: Point, b: Point) -> Int {
  25 * ((a.x - b.x) * (a.x - b.x) + (a.y - b.y) * (a.y - b.y))
}

pub spec fn are_apart(a: Point, b: Point, km_squared: Int, grain: Int) -> Bool {
  distance_squared(a, b) >= km_squared * grain * grain
}

// Whether a point is outside a circle round the center of a square.
pub spec fn is_outside(point: Point, center: Square, km: Int, grain: Int) -> Bool {
  distance_squared(point, Point { x: center.x * grain, y: center.y * grain })
    > km * km * grain * grain
}

pub proof fn less_is_kept_too(a: Point, b: Point, less: Int, more: Int, grain: Int) {
  require are_apart(a, b, more, grain) and less <= more
  claim are_apart(a, b, less, grain)
}
