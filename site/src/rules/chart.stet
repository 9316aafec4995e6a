// Everything that the planner has painted and placed.
import json { Json }
import ./grid { Square, share_a_side }

// Meters below sea level. Land is at zero or less.
pub type Depth = Int where highest_land <= it <= deepest_sea
pub type Depths = List<Depth> where it.size == grid.square_count, "must have one for each square"

pub const highest_land = -400
pub const deepest_sea = 6000

// A square is a steep slope if a neighbor's depth differs from its own by this many meters.
pub const steep_drop = 500

// The two cables share their landings, so they can't be kept apart this close to one.
pub type ApproachKm = Int where 20 <= it <= 80

pub table HazardKind | label: Str     | accident: Str {
  anchorage          | "Anchorage"    | "A ship drags its anchor"
  trawling           | "Trawl ground" | "A trawler snags its gear"
  landslide          | "Landslide"    | "The slope gives way"
  fault              | "Fault"        | "An earthquake strikes"
}

// One accident can cut every cable that touches a hazard's area. Hazards may overlap.
pub data Hazard { name: Text, kind: HazardKind, area: Set<Square> }

pub data Landing { name: Text, square: Square }

pub type End = start | finish

pub data Chart {
  name: Text,
  depths: Depths,
  protected: Set<Square> = Set(),
  hazards: List<Hazard> = [],
  start: Landing,
  finish: Landing,
  approach_km: ApproachKm = 40,
}

pub Chart is Json

pub fn Chart.depth(self, square: Square) -> Depth {
  claim result == @depths[square.y * grid.columns + square.x]

  @depths[square.index()]
}

pub fn Chart.is_land(self, square: Square) -> Bool { @depth(square) <= 0 }

pub fn Chart.is_forbidden(self, square: Square) -> Bool {
  claim result == (@depths[square.y * grid.columns + square.x] <= 0 or @protected.has(square))

  @is_land(square) or @protected.has(square)
}

// Whether a cable could come ashore from this square.
pub spec fn has_shore_at(sea: Chart, square: Square) -> Bool {
  sea.depth(square) > 0
    and not sea.protected.has(square)
    and any next: Square { share_a_side(square, next) and sea.depth(next) <= 0 }
}

pub fn Chart.is_shore(self, square: Square) -> Bool {
  claim result == has_shore_at(self, square)

  not @is_forbidden(square) and square.neighbors().any(next => @is_land(next))
}

// Land counts as being at sea level, however high it is.
pub spec fn has_steep_slope_at(sea: Chart, square: Square) -> Bool {
  sea.depth(square) > 0 and any next: Square {
    share_a_side(square, next) and (max(sea.depth(next), 0) - sea.depth(square)).abs() >= 500
  }
}

pub fn Chart.is_steep(self, square: Square) -> Bool {
  claim result == has_steep_slope_at(self, square)

  depth = @depth(square)
  depth > 0 and square.neighbors().any(next => (max(@depth(next), 0) - depth).abs() >= steep_drop)
}

pub fn Chart.landing(self, end: End) -> edit Landing {
  match end {
    :start => @start
    :finish => @finish
  }
}

spec fn has_room_at(sea: Chart, end: End, square: Square) -> Bool {
  has_shore_at(sea, square)
    and square != if end == :start { sea.finish.square } else { sea.start.square }
}

// A landing with nowhere to go stays where it was.
spec fn is_nearest_room(sea: Chart, end: End, found: Square) -> Bool {
  was = if end == :start { sea.start.square } else { sea.finish.square }
  (has_room_at(sea, end, found) or found == was) and every square: Square {
    if has_room_at(sea, end, square) {
      has_room_at(sea, end, found) and found.distance_squared(was) <= square.distance_squared(was)
    }
  }
}

spec fn with_landing_at(sea: Chart, end: End, square: Square) -> Chart {
  match end {
    :start => Chart { ..sea, start: Landing { ..sea.start, square } }
    :finish => Chart { ..sea, finish: Landing { ..sea.finish, square } }
  }
}

// Moves a landing to the nearest shore that the other one isn't on, if there is one.
pub fn Chart.settle(edit self, end: End) {
  claim is_nearest_room(old self, end, @landing(end).square)
  claim identical(self, with_landing_at(old self, end, @landing(end).square))

  here = @landing(end).square
  taken = if end == :start { @finish.square } else { @start.square }
  if here != taken and @is_shore(here) { return }
  shores = grid.every_square().filter(square => square != taken and @is_shore(square))
  @landing(end).square = shores.min_by(square => square.distance_squared(here)) else return
}
