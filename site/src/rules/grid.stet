// The sea is a grid of squares, counted from its north-west corner.
import json { Json }

pub const columns = 96
pub const rows = 60
pub const square_count = columns * rows
pub const square_km = 5

pub type Column = Int where 0 <= it < columns
pub type Row = Int where 0 <= it < rows
pub type SquareIndex = Int where 0 <= it < square_count

pub data Square { x: Column, y: Row }
pub Square is Json

// Where this square comes in a list that has something for each one, row by row.
pub fn Square.index(self) -> SquareIndex { @y * columns + @x }

pub fn Square.at(index: SquareIndex) -> Square {
  claim result.index() == index

  Square { x: index % columns, y: index / columns }
}

// Returns none beyond the edge of the sea.
pub fn Square.of(x: Int, y: Int) -> Square? { Square { x: try Column.of(x), y: try Row.of(y) } }

pub fn every_square() -> List<Square> {
  claim result.size == square_count
  claim every square: Square { result[square.index()] == square }

  List.filled_by(square_count, index => Square.at(index))
}

pub spec fn share_a_side(a: Square, b: Square) -> Bool {
  (a.x - b.x).abs() + (a.y - b.y).abs() == 1
}

pub fn Square.neighbors(self) -> List<Square> {
  claim every other: Square { result.has(other) == share_a_side(self, other) }

  [(1, 0), (0, 1), (-1, 0), (0, -1)].filter_map(((dx, dy)) => Square.of(@x + dx, @y + dy))
}

// The square of the distance between two centers, counted in squares.
pub fn Square.distance_squared(self, other: Square) -> Int {
  claim result == (@x - other.x).power(2) + (@y - other.y).power(2)

  (@x - other.x) * (@x - other.x) + (@y - other.y) * (@y - other.y)
}
