// Seas that are painted as a planner might, where the way across is often narrow and winding.
import random
import ../geometry { Point }
import ../paint/stroke { Paint, Stroke }
import ../rules/chart { Chart, HazardKind }
import ../rules/grid { Square }
import ../rules/offer
import ../rules/route
import ../seas/invention
import ./pairs { seek }
import ./reach { has_route, room_beside }

// An invented sea, with six long strokes across the way.
fn painted(seed: Int) -> Chart {
  var rng = random.new(seed), sea = invention.invent(seed)
  paints = [Paint.land, Paint.protect] + HazardKind.all.map(it => Paint.hazard(it))
  for _ in 0..6 {
    (x, y) = (100.0 + 280.0 * rng.float(), 300.0 * rng.float())
    (dx, dy) = (120.0 * rng.float() - 60.0, 30.0 + 120.0 * rng.float())
    (paint, radius) = (paints[rng.below(paints.size)], 5.0 + 10.0 * rng.float())
    var stroke = Stroke(sea, paint, radius, Point { x: x - dx, y: y - dy })
    stroke.move_to(Point { x: x + dx, y: y + dy })
    sea = stroke.finish()
  }

  sea
}

fn beside(square: Square, side: Int) -> Square? {
  (dx, dy) = [(1, 0), (0, 1), (-1, 0), (0, -1)][side]
  Square.of(square.x + dx, square.y + dy)
}

// The path that keeps one hand on the coast, on whatever is joined to it, and on the chart's edge.
// No route leaves more room on its other hand. `turn` is 1 for one hand, and 3 for the other.
fn along_the_edge(sea: Chart, turn: Int) -> List<Square>? {
  var here = sea.start.square, path: List<Square> = [here]
  var side =
    try [0, 1, 2, 3].first_where(it => beside(here, it) is some(next) and sea.is_land(next))
  for _ in 0..4 * grid.square_count {
    if here == sea.finish.square { return path }
    if beside(here, side) is some(next) and not sea.is_forbidden(next) {
      if path.find(next) is some(earlier) { path.truncate(earlier) }
      path.push(next)
      here = next
      side = (side - turn).floor_mod(4)
    } else {
      side = (side + turn) % 4
    }
  }

  none
}

// The widest separation at which a flood finds a partner for a route along either edge.
fn widest_km(sea: Chart) -> u8? {
  edges = [1, 3].filter_map(turn => route.lay(sea, try along_the_edge(sea, turn)))
  rooms = edges.map(laid => room_beside(sea, laid))
  offer.separations.last_where(km => rooms.any(room => {
    has_route(sea, square => room[square.index()] is some(it) and it < Int(km) * km)
  }))
}

// The seeds are fixed, since the search isn't exhaustive. README.md says how often it misses.
const seeds = 60

test "a pair is found at every separation that the sea has room for" {
  set_time_limit(120s)
  sea = painted(each(0..seeds))
  widest = widest_km(sea) else return
  expect offer.choose(offer.judge(sea, seek(sea).proposals), widest)?.km == widest
}

test "many painted seas have room for some of the separations, but not for all" {
  set_time_limit(120s)
  narrow = List.filled_by(seeds, seed => widest_km(painted(seed)) else 0).count(km => 0 < km < 60)
  expect narrow >= seeds / 4
}
