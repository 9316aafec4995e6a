// Makes up a sea: two coasts, a few islands, and hazards on the kinds of ground that have them.
import random { Rng }
import ../geometry { Point, Sweep, center }
import ../paint/names
import ../rules/cable { Terrain }
import ../rules/chart { Chart, HazardKind }
import ../rules/grid
import ./drafting
import ./relief { Sketch }

const sea_names: List<Text> = ["Pewter", "Lantern", "Widow's", "Amber", "Hollow", "Tallow", "Sable"]
const west_names: List<Text> = ["Brinehead", "Port Ivy", "Oakum", "Scar Point", "Little Mercy"]
const east_names: List<Text> = ["Farwater", "Cape Tansy", "Dunmarrow", "New Lark", "Quillon"]

table Habit | kind: HazardKind | terrain: Terrain | length: F64 | radius: F64 {
  roads     | :anchorage       | :shelf           | 12.0        | 14.0
  bank      | :trawling        | :shelf           | 40.0        | 17.0
  slide     | :landslide       | :steep           | 60.0        | 13.0
  fault     | :fault           | :deep            | 130.0       | 7.0
}

pub fn invent(seed: Int) -> Chart {
  var rng = random.new(seed)
  (west_y, east_y) = (between(edit rng, 70.0, 230.0), between(edit rng, 70.0, 230.0))
  var sea = drafting.chart_of(
    "The {pick(edit rng, sea_names)} Sea",
    sketch(edit rng, west_y, east_y),
    (pick(edit rng, west_names), 62.0, west_y),
    (pick(edit rng, east_names), 418.0, east_y),
  )
  for terrain in [Terrain.shelf, Terrain.deep] {
    drafting.protect(edit sea, patch(edit rng, sea, terrain, 25.0, 18.0) else continue)
  }

  for habit in Habit.all[..] + [Habit.slide, Habit.roads] {
    sweep = patch(edit rng, sea, habit.terrain, habit.length, habit.radius) else continue
    drafting.add(edit sea, names.unused(sea.hazards, habit.kind), habit.kind, sweep)
  }

  sea
}

// Each coast has a cape for its landing.
fn sketch(edit rng: Rng, west_y: F64, east_y: F64) -> Sketch {
  var land: List<Sweep> = [
    Sweep(-15.0, -20.0, -15.0, 320.0, 44.0),
    Sweep(0.0, west_y + between(edit rng, -30.0, 30.0), 38.0, west_y, 22.0),
    Sweep(495.0, -20.0, 495.0, 320.0, 44.0),
    Sweep(480.0, east_y + between(edit rng, -30.0, 30.0), 442.0, east_y, 22.0),
  ]
  for _ in 0..1 + rng.below(3) {
    at = Point { x: between(edit rng, 150.0, 330.0), y: between(edit rng, 10.0, 290.0) }
    land.push(around(edit rng, at, 25.0, 14.0))
  }

  Sketch {
    seed: rng.next(),
    land,
    shelf_km: between(edit rng, 18.0, 32.0),
    floor_depth: between(edit rng, 2600.0, 4200.0),
  }
}

// A patch that's centered on this kind of terrain, and leaves the landings clear. Of a few such
// places, it takes the one that's most in the cables' way, unless that's marked already.
fn patch(edit rng: Rng, sea: Chart, terrain: Terrain, length: F64, radius: F64) -> Sweep? {
  room = length / 2.0 + radius + 25.0
  sites = grid.every_square().filter(square => {
    point = center(square)
    not sea.is_land(square)
      and 30.0 < point.y < geometry.height - 30.0
      and cable.terrain_at(sea, square) == terrain
      and [sea.start, sea.finish].all(it => point.distance(center(it.square)) > room)
  })

  direct = Sweep { from: center(sea.start.square), to: center(sea.finish.square), radius: 0.0 }
  site = try rng.sample(sites, 6).min_by(square => {
    (
      is_marked_near(sea, center(square), radius + 15.0),
      direct.distance(center(square)).to_int_clamped(),
    )
  })

  around(edit rng, center(site), length, radius)
}

fn is_marked_near(sea: Chart, point: Point, radius: F64) -> Bool {
  Sweep { from: point, to: point, radius }.squares().any(square => {
    sea.protected.has(square) or sea.hazards.any(hazard => hazard.area.has(square))
  })
}

// A sweep that lies more or less across the way from west to east.
fn around(edit rng: Rng, middle: Point, length: F64, radius: F64) -> Sweep {
  angle = between(edit rng, -0.9, 0.9)
  (dx, dy) = (angle.sin() * length / 2.0, angle.cos() * length / 2.0)
  Sweep(middle.x - dx, middle.y - dy, middle.x + dx, middle.y + dy, radius)
}

fn between(edit rng: Rng, low: F64, high: F64) -> F64 { low + (high - low) * rng.float() }

fn pick(edit rng: Rng, choices: [Text]) -> Text {
  rng.choice(choices) else panic("there are no names")
}
