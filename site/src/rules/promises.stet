// The promises that a planner acts on, put in terms of points on the two lines and of what's been
// painted. Each holds of every pair from `judge_all`, and so of whichever one the page shows.
import ./chart { Chart, End }
import ./grid { Square }
import ./pair { Pair, is_true_to, passes_in, span_of, stay_apart }
import ./plane { Point, holds }
import ./route { Route, passes, tip }
import ./separation { Span, clearance_km_squared, is_away_from_shore, is_offshore }
import ./step

// A place on a route, which is `part / grain` of the way along the step that ends at `path[step]`.
pub spec data Place { step: Int, part: Int }

spec fn is_on(route: Route, place: Place, grain: Int) -> Bool {
  1 <= place.step < route.path.size and 0 <= place.part <= grain and grain > 0
}

spec fn point_at(route: Route, place: Place, grain: Int) -> Point {
  require is_on(route, place, grain)

  plane.between(route.path[place.step - 1], route.path[place.step], place.part, grain)
}

spec fn lies_in(square: Square, route: Route, place: Place, grain: Int) -> Bool {
  is_on(route, place, grain) and holds(square, point_at(route, place, grain), grain)
}

pub proof fn no_cable_touches_forbidden_ground(
  pair: Pair,
  sea: Chart,
  square: Square,
  place: Place,
  grain: Int,
) {
  require is_true_to(pair, sea)
  require lies_in(square, pair.main, place, grain) or lies_in(square, pair.backup, place, grain)
  claim sea.depths[square.y * grid.columns + square.x] > 0 and not sea.protected.has(square)

  // The route that the place is on passes the square, and neither passes a forbidden one.
  is_passed(square, pair.main, place, grain)
  is_passed(square, pair.backup, place, grain)
}

pub proof fn one_accident_leaves_a_cable(
  pair: Pair,
  sea: Chart,
  hazard: Size,
  squares: (Square, Square),
  on_main: Place,
  on_backup: Place,
  grain: Int,
) {
  require is_true_to(pair, sea) and pair.is_independent() and hazard < sea.hazards.size
  require sea.hazards[hazard].area.has(squares.0) and sea.hazards[hazard].area.has(squares.1)
  claim not (lies_in(squares.0, pair.main, on_main, grain)
    and lies_in(squares.1, pair.backup, on_backup, grain))

  is_passed(squares.0, pair.main, on_main, grain)
  is_passed(squares.1, pair.backup, on_backup, grain)
}

// At an end with two landings, exactly one cable comes ashore at each, and bears its name.
pub proof fn one_cable_lands_at_each(pair: Pair, sea: Chart, end: End) {
  require is_true_to(pair, sea)
  claim if sea.landing(end.second()) is some(second) {
    every landing in [sea.first_landing(end), second] {
      (tip(pair.main.path, end) == landing.square) != (tip(pair.backup.path, end) == landing.square)
        and (landing_of(pair.main, end) == landing) != (landing_of(pair.backup, end) == landing)
    }
  }
}

spec fn landing_of(route: Route, end: End) -> chart.Landing {
  if end == :start { route.from } else { route.to }
}

// A pair gets the credit for a separation just when it has earned it.
pub proof fn credit_is_never_withheld(pair: Pair, sea: Chart, km: u8) {
  require is_true_to(pair, sea)

  spec (main, backup) = (pair.main.path, pair.backup.path)
  claim pair.keeps(km) == stay_apart(sea, span_of(sea, main, backup), main, backup, km * km)
}

// The gap covers any two squares that are offshore, and any two at all if it holds all the way.
pub proof fn gap_covers(pair: Pair, sea: Chart, a: Square, b: Square) {
  require is_true_to(pair, sea) and passes(pair.main.path, a) and passes(pair.backup.path, b)
  claim if pair.span == :all_the_way or (is_offshore(sea, a) and is_offshore(sea, b)) {
    pair.gap.km_squared() <= clearance_km_squared(a, b)
  }

  if pair.span == :all_the_way or (is_offshore(sea, a) and is_offshore(sea, b)) {
    prove passes_in(sea, pair.span, pair.main.path, a)
      and passes_in(sea, pair.span, pair.backup.path, b)
  }
}

// This covers a separation that the pair is credited with, and the gap that's printed for it.
pub proof fn the_separation_is_real(
  pair: Pair,
  sea: Chart,
  km: u8,
  on_main: Place,
  on_backup: Place,
  grain: Int,
) {
  require is_true_to(pair, sea)
  require is_on(pair.main, on_main, grain) and is_on(pair.backup, on_backup, grain)

  spec (a, b) = (point_at(pair.main, on_main, grain), point_at(pair.backup, on_backup, grain))

  spec are_offshore = is_away_from_shore(sea, a, grain) and is_away_from_shore(sea, b, grain)

  require are_offshore or pair.span == :all_the_way

  claim if are_offshore { pair.span == :offshore }
  claim if pair.keeps(km) { plane.are_apart(a, b, km * km, grain) }
  claim plane.are_apart(a, b, pair.gap.whole_km() * pair.gap.whole_km(), grain)

  under_a = square_at(pair.main, on_main, grain)
  under_b = square_at(pair.backup, on_backup, grain)
  is_passed(under_a, pair.main, on_main, grain)
  is_passed(under_b, pair.backup, on_backup, grain)
  if are_offshore {
    separation.approach_is_never_overstated(sea, under_a, a, grain)
    separation.approach_is_never_overstated(sea, under_b, b, grain)
  }

  separation.clearance_is_never_overstated(under_a, under_b, a, b, grain)

  // The pair's gap covers the two squares that the points are in.
  gap_covers(pair, sea, under_a, under_b)
  clearance = clearance_km_squared(under_a, under_b)
  if pair.keeps(km) { plane.less_is_kept_too(a, b, km * km, clearance, grain) }
  plane.less_is_kept_too(a, b, pair.gap.whole_km() * pair.gap.whole_km(), clearance, grain)
}

// A point that's outside the circles is never nearer the other cable, wherever that is, than the
// figure for the edge of an approach, or than the pair's own gap if there's no such figure.
pub proof fn the_gap_at_the_edge_is_real(
  pair: Pair,
  sea: Chart,
  on_main: Place,
  on_backup: Place,
  grain: Int,
) {
  require is_true_to(pair, sea)
  require is_on(pair.main, on_main, grain) and is_on(pair.backup, on_backup, grain)

  spec (a, b) = (point_at(pair.main, on_main, grain), point_at(pair.backup, on_backup, grain))

  require is_away_from_shore(sea, a, grain) or is_away_from_shore(sea, b, grain)

  spec km = pair.km_apart_at_edge(sea) else pair.gap.whole_km()
  claim plane.are_apart(a, b, km * km, grain)

  under_a = square_at(pair.main, on_main, grain)
  under_b = square_at(pair.backup, on_backup, grain)
  is_passed(under_a, pair.main, on_main, grain)
  is_passed(under_b, pair.backup, on_backup, grain)
  if is_away_from_shore(sea, a, grain) {
    separation.approach_is_never_overstated(sea, under_a, a, grain)
  } else {
    separation.approach_is_never_overstated(sea, under_b, b, grain)
  }

  separation.clearance_is_never_overstated(under_a, under_b, a, b, grain)
  plane.less_is_kept_too(a, b, km * km, clearance_km_squared(under_a, under_b), grain)
}

// No planner pays for a separation that a cheaper pair already keeps from shore to shore.
pub proof fn keeping_apart_all_the_way_counts(pair: Pair, sea: Chart, km: u8) {
  require is_true_to(pair, sea)
  require every a: Square {
    every b: Square {
      if passes(pair.main.path, a) and passes(pair.backup.path, b) {
        km * km <= clearance_km_squared(a, b)
      }
    }
  }

  claim pair.keeps(km)
}

// Cables that share a landing count for no separation unless both leave the circles.
pub proof fn a_shared_landing_keeps_nothing_all_the_way(pair: Pair, sea: Chart, end: End, km: u8) {
  require is_true_to(pair, sea) and sea.landing(end.second()) is none
  claim if pair.span == :all_the_way { pair.gap.whole_km() == 0 and pair.keeps(km) == (km == 0) }

  // Both routes pass the landing's own square.
  shared = sea.first_landing(end).square
  gap_covers(pair, sea, shared, shared)
}

// The figure for an end covers each point of a square that's wholly inside one of its circles,
// wherever on the other cable the second point is.
pub proof fn the_gap_at_an_end_is_real(
  pair: Pair,
  sea: Chart,
  end: End,
  squares: (Square, Square),
  on_main: Place,
  on_backup: Place,
  grain: Int,
) {
  require is_true_to(pair, sea) and Span.near(end).covers(sea, squares.0, squares.1)
  require lies_in(squares.0, pair.main, on_main, grain)
  require lies_in(squares.1, pair.backup, on_backup, grain)

  spec (a, b) = (point_at(pair.main, on_main, grain), point_at(pair.backup, on_backup, grain))

  claim if pair.km_apart_at(sea, end) returns km { plane.are_apart(a, b, km * km, grain) }

  is_passed(squares.0, pair.main, on_main, grain)
  is_passed(squares.1, pair.backup, on_backup, grain)
  separation.clearance_is_never_overstated(squares.0, squares.1, a, b, grain)
  km = pair.km_apart_at(sea, end)
  plane.less_is_kept_too(a, b, km * km, clearance_km_squared(squares.0, squares.1), grain)
}

// Nothing falls between the figures: nowhere are the cables closer than the least of the three.
pub proof fn no_place_is_left_out(pair: Pair, sea: Chart, a: Square, b: Square) {
  require is_true_to(pair, sea)
  require passes(pair.main.path, a) and passes(pair.backup.path, b)

  spec clearance = clearance_km_squared(a, b)
  claim if pair.km_apart_at(sea, :start) returns first
      and pair.km_apart_at(sea, :finish) returns second {
    first * first <= clearance
      or second * second <= clearance
      or pair.gap.whole_km() * pair.gap.whole_km() <= clearance
  }

  gap_covers(pair, sea, a, b)
}

spec fn square_at(route: Route, place: Place, grain: Int) -> Square {
  require is_on(route, place, grain)

  step.square_under(route.path[place.step - 1], route.path[place.step], place.part, grain)
}

proof fn is_passed(square: Square, laid: Route, place: Place, grain: Int) {
  require every i in 1..laid.path.size { step.is_step(laid.path[i - 1], laid.path[i]) }
  claim if lies_in(square, laid, place, grain) { passes(laid.path, square) }

  if lies_in(square, laid, place, grain) {
    (from, to) = (laid.path[place.step - 1], laid.path[place.step])
    step.no_point_is_missed(from, to, square, place.part, grain)
  }
}
