// Traces the edge of a region of squares, as an SVG path.
import ../geometry { Point, square_size }
import ../rules/grid { Square, columns, rows }

// The squares whose values are at most `level` are inside. Beyond the chart's edge, the last
// square's value carries on for one more, so that an outline runs straight off the picture.
data Region { values: [Int], level: Int, most_reach: F64 }

// One side of a square that's inside, facing one that's outside.
data Side { x: Int, y: Int, dx: Int, dy: Int }

// The edge goes between two centers as their values say, but never more than `most_reach` of the
// way from the one that's inside.
pub fn at_most(values: [Int], level: Int, most_reach: F64 = 1.0) -> Text {
  region = Region { values, level, most_reach }
  var traced = Set<(Int, Int)>(), path = ""
  for y in -1..=rows {
    for x in -1..=columns {
      if region.has(x, y) and not region.has(x, y - 1) and not traced.has((x, y)) {
        path.add(curve_through(region.follow(Side { x, y, dx: 0, dy: -1 }, edit traced)))
      }
    }
  }

  path
}

pub fn around(area: Set<Square>) -> Text {
  var values = List.filled(grid.square_count, 1)
  for square in area { values[square.index()] = 0 }
  at_most(values, 0)
}

fn Region.value(self, x: Int, y: Int) -> Int {
  @values[y.clamp(0, rows - 1) * columns + x.clamp(0, columns - 1)]
}

fn Region.has(self, x: Int, y: Int) -> Bool {
  -1 <= x <= columns and -1 <= y <= rows and @value(x, y) <= @level
}

// Walks once round a loop, and notes the squares whose north sides it has passed.
fn Region.follow(self, first: Side, edit traced: Set<(Int, Int)>) -> List<Point> {
  var points = List<Point>(), side = first
  loop {
    if side.dy == -1 { traced.add((side.x, side.y)) }
    points.push(@crossing(side))
    side = @next(side)
    if side == first { return points }
  }
}

// Squares that meet at a corner are joined, since no cable can pass between them.
fn Region.next(self, side: Side) -> Side {
  (ahead_x, ahead_y) = (-side.dy, side.dx)
  (x, y) = (side.x + ahead_x, side.y + ahead_y)
  if @has(x + side.dx, y + side.dy) {
    Side { x: x + side.dx, y: y + side.dy, dx: -ahead_x, dy: -ahead_y }
  } else if @has(x, y) {
    Side { ..side, x, y }
  } else {
    Side { ..side, dx: ahead_x, dy: ahead_y }
  }
}

fn Region.crossing(self, side: Side) -> Point {
  inside = @value(side.x, side.y)
  rise = max(@value(side.x + side.dx, side.y + side.dy) - inside, 1)
  reach = min((F64(@level - inside) + 0.5) / F64(rise), @most_reach)
  Point {
    x: (F64(side.x) + 0.5 + F64(side.dx) * reach) * square_size,
    y: (F64(side.y) + 0.5 + F64(side.dy) * reach) * square_size,
  }
}

// A smooth loop that goes through the midpoints between these points.
fn curve_through(points: [Point]) -> Text {
  var path = "M{points[points.size - 1].toward(points[0], 0.5).written()}"
  for i, point in points {
    path.add("Q{point.written()} {point.toward(points[(i + 1) % points.size], 0.5).written()}")
  }

  path + "Z"
}
