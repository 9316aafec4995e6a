// Shapes on the chart, in kilometers from its north-west corner. The rules don't use these. They're
// for painting and drawing.
import ./rules/grid { Square }

pub const square_size = F64(grid.square_km)
pub const width = F64(grid.columns) * square_size
pub const height = F64(grid.rows) * square_size

pub data Point { x: F64, y: F64 }

pub fn Point.distance(self, other: Point) -> F64 {
  ((@x - other.x) * (@x - other.x) + (@y - other.y) * (@y - other.y)).sqrt()
}

pub fn Point.toward(self, other: Point, share: F64) -> Point {
  Point { x: @x + (other.x - @x) * share, y: @y + (other.y - @y) * share }
}

// The square that this point is in, or the nearest if it's off the chart.
pub fn Point.square(self) -> Square {
  Square {
    x: (@x / square_size).floor().to_int_clamped(0, grid.columns - 1),
    y: (@y / square_size).floor().to_int_clamped(0, grid.rows - 1),
  }
}

// As an SVG path writes it.
pub fn Point.written(self) -> Text { "{@x.round_to(1)} {@y.round_to(1)}" }

pub fn center(square: Square) -> Point {
  Point { x: (F64(square.x) + 0.5) * square_size, y: (F64(square.y) + 0.5) * square_size }
}

// What a round brush covers as it goes from one point to another.
pub data Sweep { from: Point, to: Point, radius: F64 }

pub fn Sweep.new(x: F64, y: F64, to_x: F64, to_y: F64, radius: F64) -> Sweep {
  Sweep { from: Point { x, y }, to: Point { x: to_x, y: to_y }, radius }
}

// The point of the sweep's center line that's nearest another.
pub fn Sweep.nearest(self, point: Point) -> Point {
  (dx, dy) = (@to.x - @from.x, @to.y - @from.y)
  along = ((point.x - @from.x) * dx + (point.y - @from.y) * dy) / max(dx * dx + dy * dy, 1e-9)
  @from.toward(@to, along.clamp(0.0, 1.0))
}

// How far a point is beyond the sweep's edge. It's negative inside.
pub fn Sweep.distance(self, point: Point) -> F64 { point.distance(@nearest(point)) - @radius }

pub fn Sweep.squares(self) -> List<Square> {
  first = Point { x: min(@from.x, @to.x) - @radius, y: min(@from.y, @to.y) - @radius }.square()
  last = Point { x: max(@from.x, @to.x) + @radius, y: max(@from.y, @to.y) + @radius }.square()
  var covered = List<Square>()
  for y in first.y..=last.y {
    for x in first.x..=last.x {
      if @distance(center(Square { x, y })) <= 0.0 { covered.push(Square { x, y }) }
    }
  }

  covered
}

// Rises smoothly from 0 at `low` to 1 at `high`.
pub fn ease(value: F64, low: F64, high: F64) -> F64 {
  share = ((value - low) / (high - low)).clamp(0.0, 1.0)
  share * share * (3.0 - 2.0 * share)
}

test "a sweep covers the squares whose centers are within its radius" {
  expect Sweep(12.5, 12.5, 12.5, 12.5, 5.0).squares().size == 5
  expect Sweep(12.5, 12.5, 32.5, 12.5, 4.0).squares().map(it => it.x) == [2, 3, 4, 5, 6]
  expect Sweep(-50.0, -50.0, -40.0, -40.0, 10.0).squares().is_empty()
}
