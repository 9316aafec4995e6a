// One gesture on the chart, from the press to the release.
import extra/perlin
import ../geometry { Point, Sweep, center, ease }
import ../rules/chart { Chart, Depth, Hazard, HazardKind, Station, has_shore_at, is_settled }
import ../rules/grid { Square }
import ./names

pub type Paint =
  | land
  | depth(Depth)
  | smooth
  | protect
  | hazard(HazardKind)
  | erase
  | landing(Station)

const painted_land = -110

// New land reaches further in some places and less far in others, by up to this share of the
// brush's radius, so that it has a natural coast.
const raggedness = 0.45

// A brush that shapes the ground has its full effect within the first of these shares of its
// radius, and none beyond the second. That's what makes a slope.
const core_share = 0.7
const feather_share = 1.7

pub type Stroke {
  // The chart as it is with the stroke so far.
  pub readonly sea: Chart,
  paint: Paint,
  radius: F64,
  last: Point,
  depths_before: chart.Depths,
  // The most effect that the brush has had on each square. Going over one again adds nothing, so
  // a stroke comes out the same at any speed.
  effects: List<F64>,
  // The position of the hazard that's being painted, once there is one.
  hazard: Size? = none,
  // The land that a zone's brush has covered, for as long as it has touched no water.
  dry_start: Set<Square>? = Set(),
}

pub fn Stroke.new(sea: Chart, paint: Paint, radius: F64, at: Point) -> Stroke {
  effects = List.filled(grid.square_count, 0.0)
  var stroke = Stroke { sea, paint, radius, last: at, depths_before: sea.depths, effects }

  // A stroke that begins inside a hazard of its own kind adds to that one.
  if paint is :hazard(kind) {
    stroke.hazard = sea.hazards.find_last_where(it => it.kind == kind and it.area.has(at.square()))
  }

  stroke.move_to(at)
  stroke
}

pub fn Stroke.move_to(edit self, point: Point) {
  sweep = Sweep { from: @last, to: point, radius: @radius }
  @last = point
  match @paint {
    :land | :depth(_) | :smooth => @shape(sweep)
    :protect => for square in @cover(sweep) { @sea.protected.add(square) }
    :hazard(kind) => @spread(kind, @cover(sweep))
    :erase => @erase(sweep.squares())
    :landing(station) => @sea.move_landing(station, point.square())
  }
}

spec fn is_ashore(sea: Chart) -> Bool {
  every station: Station { sea.square_of(station) is none or is_settled(sea, station) }
}

// If the stroke has taken away a landing's shore, the landing moves to the nearest one.
pub fn Stroke.finish(self) -> Chart {
  // Each landing ends up on an open shore of its own, unless every shore is taken.
  claim is_ashore(result) or every square: Square {
    if has_shore_at(@sea, square) {
      any station: Station { result.square_of(station) == square }
    }
  }

  claim if is_ashore(@sea) { identical(result, @sea) }

  // Painting over one landing never moves another.
  claim every station: Station {
    if is_settled(@sea, station) { result.landing(station) == @sea.landing(station) }
  }

  // No landing is added, removed or renamed, and nothing else changes.
  claim every station: Station { result.landing(station)?.name == @sea.landing(station)?.name }
  claim chart.differ_only_in_landings(result, @sea)

  var sea = @sea
  sea.settle(:start)
  sea.settle(:finish)
  sea.settle(:second_start)
  sea.settle(:second_finish)
  sea
}

// Returns the squares that a zone gains. Land may be dug away later, so a zone covers that too, but
// only once its stroke has touched water.
fn Stroke.cover(edit self, sweep: Sweep) -> List<Square> {
  var squares = sweep.squares()
  edit land = @dry_start else return squares
  if squares.all(square => @sea.is_land(square)) {
    land.extend(squares)
    return []
  }

  for square in land { squares.push(square) }
  @dry_start = none
  squares
}

fn Stroke.spread(edit self, kind: HazardKind, squares: [Square]) {
  if squares.is_empty() { return }
  position = @hazard else @sea.hazards.size
  if @hazard is none {
    @sea.hazards.push(Hazard { name: names.unused(@sea.hazards, kind), kind, area: Set() })
    @hazard = position
  }

  for square in squares { @sea.hazards[position].area.add(square) }
}

fn Stroke.erase(edit self, squares: [Square]) {
  for square in squares {
    @sea.protected.swap_remove(square)
    for edit hazard in @sea.hazards { hazard.area.swap_remove(square) }
  }

  @sea.hazards.retain(hazard => hazard.area.size > 0)
}

fn Stroke.shape(edit self, sweep: Sweep) {
  line = Sweep { ..sweep, radius: 0.0 }
  for square in Sweep { ..sweep, radius: @radius * feather_share * (1.0 + raggedness) }.squares() {
    reach = @radius * if @paint == :land { 1.0 + raggedness * ruggedness(square) } else { 1.0 }
    effect = 1.0 - ease(line.distance(center(square)) / reach, core_share, feather_share)
    index = square.index()
    if effect <= @effects[index] { continue }
    @effects[index] = effect
    @sea.depths[index] = blend(@depths_before[index], @target(square), effect)
  }
}

// This goes from -1 to 1, and depends only on the place.
fn ruggedness(square: Square) -> F64 {
  perlin.Noise { grid_spacing: 7.0, octaves: 2 }.sample(F64(square.x), F64(square.y))
}

fn Stroke.target(self, square: Square) -> Int {
  match @paint {
    :land => min(@depths_before[square.index()], painted_land)
    :depth(depth) => depth
    else => @mean_around(square)
  }
}

fn Stroke.mean_around(self, square: Square) -> Int {
  nearby = Sweep { from: center(square), to: center(square), radius: 12.0 }.squares()
  nearby.sum(it => Int(@depths_before[it.index()])) / nearby.size
}

// This mixes the depths' square roots, which leaves a shelf round new land instead of a cliff.
fn blend(from: Int, to: Int, share: F64) -> Depth {
  root = signed_root(from) * (1.0 - share) + signed_root(to) * share
  (root * root.abs()).round().to_int_clamped(chart.highest_land, chart.deepest_sea)
}

fn signed_root(depth: Int) -> F64 { F64(depth.abs()).sqrt().copysign(F64(depth)) }
