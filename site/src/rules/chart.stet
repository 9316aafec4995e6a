// Everything that the planner has painted and placed.
import json { Json }
import ./grid { Square, share_a_side }

// Meters below sea level. Land is at zero or less.
pub type Depth = Int where highest_land <= it <= deepest_sea
pub type Depths = List<Depth> where it.size == grid.square_count, "must have one for each square"

pub const highest_land = -400
pub const deepest_sea = 6000

// A square is a steep slope if a neighbor's depth differs from its own by this many meters.
pub const steep_drop = 500

// The two cables may share a landing, so they needn't be kept apart this close to one.
pub type ApproachKm = Int where least_approach_km <= it <= most_approach_km

pub const least_approach_km = 20
pub const most_approach_km = 80

pub table HazardKind | label: Str     | accident: Str {
  anchorage          | "Anchorage"    | "A ship drags its anchor"
  trawling           | "Trawl ground" | "A trawler snags its gear"
  landslide          | "Landslide"    | "The slope gives way"
  fault              | "Fault"        | "An earthquake strikes"
}

// One accident can cut every cable that touches a hazard's area. Hazards may overlap.
pub data Hazard { name: Text, kind: HazardKind, area: Set<Square> }

pub data Landing { name: Text, square: Square }

pub type End = start | finish

// The places for a chart's landings. Each end has a first, and may have a second.
pub table Station | end: End {
  start           | :start
  second_start    | :start
  finish          | :finish
  second_finish   | :finish
}

pub table End.first(self) -> Station {
  :start  => :start
  :finish => :finish
}

pub table End.second(self) -> Station {
  :start  => :second_start
  :finish => :second_finish
}

pub data Chart {
  name: Text,
  depths: Depths,
  protected: Set<Square> = Set(),
  hazards: List<Hazard> = [],
  start: Landing,
  finish: Landing,
  second_start: Landing? = none,
  second_finish: Landing? = none,
  approach_km: ApproachKm = 40,
}

pub Chart is Json

pub fn Chart.depth(self, square: Square) -> Depth {
  claim result == @depths[square.y * grid.columns + square.x]

  @depths[square.index()]
}

pub fn Chart.is_land(self, square: Square) -> Bool { @depth(square) <= 0 }

pub fn Chart.is_forbidden(self, square: Square) -> Bool {
  claim result == (@depths[square.y * grid.columns + square.x] <= 0 or @protected.has(square))

  @is_land(square) or @protected.has(square)
}

// Whether a cable could come ashore from this square.
pub spec fn has_shore_at(sea: Chart, square: Square) -> Bool {
  sea.depth(square) > 0
    and not sea.protected.has(square)
    and any next: Square { share_a_side(square, next) and sea.depth(next) <= 0 }
}

pub fn Chart.is_shore(self, square: Square) -> Bool {
  claim result == has_shore_at(self, square)

  not @is_forbidden(square) and square.neighbors().any(next => @is_land(next))
}

// Land counts as being at sea level, however high it is.
pub spec fn has_steep_slope_at(sea: Chart, square: Square) -> Bool {
  sea.depth(square) > 0 and any next: Square {
    share_a_side(square, next) and (max(sea.depth(next), 0) - sea.depth(square)).abs() >= 500
  }
}

pub fn Chart.is_steep(self, square: Square) -> Bool {
  claim result == has_steep_slope_at(self, square)

  depth = @depth(square)
  depth > 0 and square.neighbors().any(next => (max(@depth(next), 0) - depth).abs() >= steep_drop)
}

pub fn Chart.first_landing(self, end: End) -> read Landing {
  if end == :start { @start } else { @finish }
}

pub fn Chart.has_second_landing(self) -> Bool {
  @second_start is not none or @second_finish is not none
}

pub fn Chart.landing(self, station: Station) -> read Landing? {
  match station {
    :start => @start
    :second_start => @second_start
    :finish => @finish
    :second_finish => @second_finish
  }
}

pub fn Chart.set_landing(edit self, station: Station, take landing: Landing) {
  match station {
    :start => @start = landing
    :second_start => @second_start = landing
    :finish => @finish = landing
    :second_finish => @second_finish = landing
  }
}

pub fn Chart.landings(self) -> List<Landing> { Station.all.filter_map(it => @landing(it)) }

pub fn Chart.landings_at(self, end: End) -> List<Landing> {
  [end.first(), end.second()].filter_map(it => @landing(it))
}

pub fn Chart.square_of(self, station: Station) -> Square? { @landing(station)?.square }

pub spec fn has_landing_at(sea: Chart, end: End, square: Square) -> Bool {
  sea.first_landing(end).square == square or sea.square_of(end.second()) == square
}

// The landing of one end that's on a square, if either is.
pub fn Chart.landing_on(self, end: End, square: Square) -> read Landing? {
  claim (result is not none) == has_landing_at(self, end, square)
  claim if result is some(found) {
    found.square == square and (found == @first_landing(end) or found == @landing(end.second()))
  }

  if @first_landing(end).square == square { return @first_landing(end) }
  if @square_of(end.second()) == square { return @landing(end.second()) }
  none
}

spec fn is_taken_by_another(sea: Chart, station: Station, square: Square) -> Bool {
  any other: Station { other != station and sea.square_of(other) == square }
}

fn Chart.is_taken(self, station: Station, square: Square) -> Bool {
  claim result == is_taken_by_another(self, station, square)

  Station.all.any(other => other != station and @square_of(other) == square)
}

// Whether this is a free shore: one that no other landing is on.
pub spec fn has_room_at(sea: Chart, station: Station, square: Square) -> Bool {
  has_shore_at(sea, square) and not is_taken_by_another(sea, station, square)
}

pub fn Chart.has_room(self, station: Station, square: Square) -> Bool {
  claim result == has_room_at(self, station, square)

  @is_shore(square) and not @is_taken(station, square)
}

// Whether `found` is as near to `center` as `other` is. Ties go north, then west.
spec fn is_nearer(center: Square, found: Square, other: Square) -> Bool {
  (found.distance_squared(center), found.y, found.x)
    <= (other.distance_squared(center), other.y, other.x)
}

spec fn is_room_beyond(sea: Chart, station: Station, center: Square, km: u8, it: Square) -> Bool {
  has_room_at(sea, station, it) and 25 * it.distance_squared(center) >= km * km
}

// The nearest free shore that's at least `km` from a square, middle to middle.
fn Chart.nearest_room(self, station: Station, center: Square, km: u8 = 0) -> Square? {
  claim if result is some(found) { is_room_beyond(self, station, center, km, found) }
  claim every square: Square {
    if is_room_beyond(self, station, center, km, square) {
      result is some(found) and is_nearer(center, found, square)
    }
  }

  grid.every_square()
    .filter(it => {
      it.distance_squared(center) * grid.square_km * grid.square_km >= Int(km) * km
        and @has_room(station, it)
    })
    .min_by(it => (it.distance_squared(center), it.y, it.x))
}

// Whether two charts differ in nothing but the landing at one station.
pub spec fn differ_only_at(station: Station, a: Chart, b: Chart) -> Bool {
  differ_only_in_landings(a, b)
    and every other: Station { other == station or a.landing(other) == b.landing(other) }
}

pub spec fn differ_only_in_landings(a: Chart, b: Chart) -> Bool {
  identical(a, Chart {
    ..b,
    start: a.start,
    finish: a.finish,
    second_start: a.second_start,
    second_finish: a.second_finish,
  })
}

// A landing with nowhere to go is where it was, or where it was put.
spec fn is_nearest_room(sea: Chart, station: Station, to: Square, found: Square) -> Bool {
  (has_room_at(sea, station, found) or found == to or found == sea.square_of(station))
    and every square: Square {
      if has_room_at(sea, station, square) {
        has_room_at(sea, station, found) and is_nearer(to, found, square)
      }
    }
}

// Moves a landing to the free shore that's nearest a square. If there's none, it goes to the square
// itself, unless another landing is there.
pub fn Chart.move_landing(edit self, station: Station, to: Square) {
  spec sea = old self
  claim if @square_of(station) is some(found) { is_nearest_room(sea, station, to, found) }

  // No landing moves onto another's square, or makes another move.
  claim if @square_of(station) is some(found) and found != sea.square_of(station) {
    not is_taken_by_another(sea, station, found)
  }

  claim differ_only_at(station, self, sea)
  claim @landing(station)?.name == sea.landing(station)?.name

  name = copy @landing(station)?.name else return
  square = if @has_room(station, to) { to } else { @nearest_room(station, to) else to }
  if not @is_taken(station, square) { @set_landing(station, Landing { name, square }) }
}

// Whether a landing is on an open shore that it has to itself.
pub spec fn is_settled(sea: Chart, station: Station) -> Bool {
  sea.square_of(station) is some(square) and has_room_at(sea, station, square)
}

// Moves a landing to the nearest free shore, if it isn't on one and there is one.
pub fn Chart.settle(edit self, station: Station) {
  claim if (old self).square_of(station) is some(was) {
    @square_of(station) is some(found) and is_nearest_room(old self, station, was, found)
  }

  claim differ_only_at(station, self, old self)
  claim every other: Station {
    if is_settled(old self, other) {
      is_settled(self, other) and @landing(other) == (old self).landing(other)
    }
  }

  @move_landing(station, @square_of(station) else return)
}

// A second landing starts at least this far from the first, if it can.
pub const spacing_km: u8 = 50

// Returns false if there's no free shore.
pub fn Chart.add_second_landing(edit self, end: End) -> Bool {
  require @landing(end.second()) is none

  spec sea = old self
  spec station = end.second()
  spec first = sea.first_landing(end)
  claim result == any square: Square { has_room_at(sea, station, square) }
  claim result == (@landing(station) is not none) and differ_only_at(station, self, sea)
  claim if @landing(station) is some(added) {
    spec is_any_far = any square: Square { is_room_beyond(sea, station, first.square, 50, square) }
    spec km: u8 = if is_any_far { 50 } else { 0 }
    is_room_beyond(sea, station, first.square, km, added.square) and every square: Square {
      if is_room_beyond(sea, station, first.square, km, square) {
        is_nearer(first.square, added.square, square)
      }
    }
  }

  Landing { name, square: center } = copy @first_landing(end)
  far = @nearest_room(end.second(), center, km: spacing_km)
  square = far else @nearest_room(end.second(), center) else return false
  @set_landing(end.second(), Landing { name: "{name} 2", square })
  true
}

pub fn Chart.remove_second_landing(edit self, end: End) {
  claim @landing(end.second()) is none and differ_only_at(end.second(), self, old self)

  if end == :start { @second_start = none } else { @second_finish = none }
}
