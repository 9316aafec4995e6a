// A cable runs in straight steps from the center of one square to the center of another. It has
// sixteen headings: a king's moves and a knight's.
import ./grid { Square }
import ./plane { between, holds }

// Every length is a whole number of hectometers. The page shows kilometers to one decimal place, so
// only nautical miles are rounded on the way to the screen.
pub type Hectometers = Int

// The part of a step that lies in one square.
pub data Piece { square: Square, length: Hectometers }

pub fn is_step(from: Square, to: Square) -> Bool {
  claim result == (from.distance_squared(to) is 1 | 2 | 5)

  ((to.x - from.x).abs(), (to.y - from.y).abs()) is (0, 1) | (1, 0) | (1, 1) | (1, 2) | (2, 1)
}

pub fn length(from: Square, to: Square) -> Hectometers {
  // It's the distance between the two centers, to the nearest hectometer.
  spec true_length_squared = from.distance_squared(to) * 50 * 50
  claim if is_step(from, to) {
    (2 * result - 1) * (2 * result - 1)
      < 4 * true_length_squared
      < (2 * result + 1) * (2 * result + 1)
  }

  match (to.x - from.x).abs() + (to.y - from.y).abs() {
    1 => 50
    2 => 71
    else => 112
  }
}

// Whether the line between two centers meets a square, if only at a corner. It does when the square
// is in the line's bounding box, and its corners aren't all on one side of the line.
pub spec fn meets(from: Square, to: Square, square: Square) -> Bool {
  (dx, dy) = (to.x - from.x, to.y - from.y)
  min(from.x, to.x) <= square.x <= max(from.x, to.x)
    and min(from.y, to.y) <= square.y <= max(from.y, to.y)
    and 2 * (dx * (square.y - from.y) - dy * (square.x - from.x)).abs() <= dx.abs() + dy.abs()
}

// Whether the line goes inside a square, and so has the square's corners on both of its sides.
pub spec fn enters(from: Square, to: Square, square: Square) -> Bool {
  (dx, dy) = (to.x - from.x, to.y - from.y)
  meets(from, to, square)
    and 2 * (dx * (square.y - from.y) - dy * (square.x - from.x)).abs() < dx.abs() + dy.abs()
}

// The squares that a step touches, in order. A diagonal one touches two of them only at a corner,
// and those count, so that no cable slips between two forbidden squares.
pub fn touched(from: Square, to: Square) -> List<Square> {
  proved require is_step(from, to)
  claim every square: Square { result.has(square) == meets(from, to, square) }

  if from.x == to.x or from.y == to.y { return [from, to] }
  (first, second) = squares_between(from, to)
  [from, first, second, to]
}

// The squares that a step runs through, which leaves out those that it touches at a corner.
pub fn entered(from: Square, to: Square) -> List<Square> {
  proved require is_step(from, to)
  claim every square: Square { result.has(square) == enters(from, to, square) }

  if from.distance_squared(to) == 2 { [from, to] } else { touched(from, to) }
}

// The square that has the middle of a step's hectometer `at`, counting from 0. The middle one of a
// diagonal step is on a corner, and goes to the northern square.
pub spec fn square_along(from: Square, to: Square, at: Int) -> Square {
  whole = length(from, to)
  if at < 0 or at >= whole { return to }
  if 2 * at + 1 == whole {
    return if from.y < to.y { from } else { to }
  }

  square_under(from, to, 2 * at + 1, 2 * whole)
}

// Divides a step's length among the squares that it runs through, in order.
pub fn pieces(from: Square, to: Square) -> List<Piece> {
  proved require is_step(from, to)
  claim result.sum(piece => piece.length) == length(from, to)
  claim every piece in result { piece.length > 0 and meets(from, to, piece.square) }
  claim every i, piece in result {
    start = result[..i].sum(it => it.length)
    every at in start..start + piece.length { piece.square == square_along(from, to, at) }
  }

  whole = length(from, to)
  if (to.x - from.x).abs() == 2 or (to.y - from.y).abs() == 2 {
    (first, second) = squares_between(from, to)
    quarter = whole / 4
    return [
      Piece { square: from, length: quarter },
      Piece { square: first, length: quarter },
      Piece { square: second, length: quarter },
      Piece { square: to, length: quarter },
    ]
  }

  // An odd hectometer goes to the northern square, so that a step costs the same in each direction.
  half = if from.y < to.y { whole - whole / 2 } else { whole / 2 }
  [Piece { square: from, length: half }, Piece { square: to, length: whole - half }]
}

fn squares_between(from: Square, to: Square) -> (Square, Square) {
  (middle_x, middle_y) = ((from.x + to.x) / 2, (from.y + to.y) / 2)
  if (to.x - from.x).abs() == 2 {
    (Square { x: middle_x, y: from.y }, Square { x: middle_x, y: to.y })
  } else if (to.y - from.y).abs() == 2 {
    (Square { x: from.x, y: middle_y }, Square { x: to.x, y: middle_y })
  } else {
    (Square { x: to.x, y: from.y }, Square { x: from.x, y: to.y })
  }
}

// If any point of a step is in a square or on its edge, then `meets` says so. This is what lets the
// other rules speak of squares and still cover the whole line.
pub proof fn no_point_is_missed(from: Square, to: Square, square: Square, part: Int, grain: Int) {
  require is_step(from, to) and 0 <= part <= grain and grain > 0
  require holds(square, between(from, to, part, grain), grain)
  claim meets(from, to, square)
}

// And it says so only then, so no route is refused or blamed for a square that it stays clear of.
pub proof fn no_meeting_is_made_up(from: Square, to: Square, square: Square) {
  require is_step(from, to) and meets(from, to, square)
  claim holds(square, between(from, to, 0, 2), 2)
    or holds(square, between(from, to, 1, 2), 2)
    or holds(square, between(from, to, 2, 2), 2)
}

// The square that a point of a step is in. On an edge, it's the eastern or the southern one.
pub spec fn square_under(from: Square, to: Square, part: Int, grain: Int) -> Square {
  require 0 <= part <= grain and grain > 0
  claim holds(result, between(from, to, part, grain), grain)

  point = between(from, to, part, grain)
  Square { x: (2 * point.x + grain) / (2 * grain), y: (2 * point.y + grain) / (2 * grain) }
}
