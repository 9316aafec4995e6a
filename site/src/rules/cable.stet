// Which cable goes on which ground, and what it costs. The prices are made up.
import ./chart { Chart, HazardKind }
import ./grid { Square }
import ./step { Hectometers }

pub type Dollars = Int

pub const shelf_depth = 200
pub const plow_depth = 1500

pub table Terrain | label: Str {
  shelf           | "Shelf"
  slope           | "Gentle slope"
  steep           | "Steep slope"
  deep            | "Deep water"
}

pub table Armor | label: Str     | dollars_per_km: Int {
  lightweight   | "Lightweight"  | 18_000
  light         | "Light armor"  | 26_000
  single        | "Single armor" | 36_000
  double        | "Double armor" | 55_000
  rock          | "Rock armor"   | 85_000
}

pub table Burial | label: Str   | dollars_per_km: Int {
  surface        | "Not buried" | 0
  plowed         | "Buried 1 m" | 16_000
  deep           | "Buried 3 m" | 45_000
}

pub data Ground { terrain: Terrain, hazard: HazardKind? }
pub data Cable { armor: Armor, burial: Burial }

pub table cable_for(terrain: Terrain, hazard: HazardKind?) -> Cable {
  :shelf           | none             => Cable { armor: :single, burial: :plowed }
  :slope           | none             => Cable { armor: :light, burial: :surface }
  :shelf or :slope | some(:anchorage) => Cable { armor: :double, burial: :deep }
  :shelf or :slope | _                => Cable { armor: :double, burial: :plowed }
  :steep           | none             => Cable { armor: :double, burial: :surface }
  :steep           | _                => Cable { armor: :rock, burial: :surface }
  :deep            | none             => Cable { armor: :lightweight, burial: :surface }
  :deep            | _                => Cable { armor: :single, burial: :surface }
}

// A hazard always calls for heavier armor, and never makes a route cheaper.
claim every terrain: Terrain {
  every kind: HazardKind {
    (safe, exposed) = (cable_for(terrain, none), cable_for(terrain, kind))
    Int(exposed.armor) > Int(safe.armor) and exposed.dollars_per_km() > safe.dollars_per_km()
  }
}

// A cable on the shelf is always buried, and none is buried where a plow can't work.
claim every hazard: HazardKind? {
  cable_for(:shelf, hazard).burial != :surface
    and cable_for(:steep, hazard).burial == :surface
    and cable_for(:deep, hazard).burial == :surface
}

pub fn Ground.cable(self) -> Cable { cable_for(@terrain, @hazard) }

pub fn Cable.dollars_per_km(self) -> Dollars { @armor.dollars_per_km + @burial.dollars_per_km }

// What a length of cable costs, for its armor and for its burial.
pub spec fn cost(cable: Cable, length: Hectometers) -> Dollars {
  (cable.armor.dollars_per_km / 10 + cable.burial.dollars_per_km / 10) * length
}

pub fn Cable.price(self, length: Hectometers) -> Dollars {
  claim result == cost(self, length)

  // No price has to be rounded.
  claim result * 10 == @dollars_per_km() * length

  @dollars_per_km() / 10 * length
}

spec fn lies_in_a(sea: Chart, square: Square, kind: HazardKind) -> Bool {
  any hazard in sea.hazards { hazard.kind == kind and hazard.area.has(square) }
}

// What the chart shows at a square, by the rules that the Guide gives.
pub spec fn ground_of(sea: Chart, square: Square) -> Ground {
  terrain = match sea.depth(square) {
    _ if chart.has_steep_slope_at(sea, square) => Terrain.steep
    ..=200 => Terrain.shelf
    201..=1500 => Terrain.slope
    else => Terrain.deep
  }

  if lies_in_a(sea, square, :anchorage) { return Ground { terrain, hazard: :anchorage } }
  if lies_in_a(sea, square, :trawling) { return Ground { terrain, hazard: :trawling } }
  if lies_in_a(sea, square, :landslide) { return Ground { terrain, hazard: :landslide } }
  if lies_in_a(sea, square, :fault) { return Ground { terrain, hazard: :fault } }
  Ground { terrain, hazard: none }
}

pub fn terrain_at(sea: Chart, square: Square) -> Terrain {
  claim result == ground_of(sea, square).terrain

  if sea.is_steep(square) { return :steep }
  depth = sea.depth(square)
  if depth <= shelf_depth { :shelf } else if depth <= plow_depth { :slope } else { :deep }
}

// Where hazards overlap, an anchorage counts first, since it needs the most protection.
pub fn ground_at(sea: Chart, square: Square) -> Ground {
  claim result == ground_of(sea, square)

  // A cable is never less protected than some hazard over it calls for.
  claim every hazard in sea.hazards {
    if hazard.area.has(square) {
      (laid, needed) = (result.cable(), cable_for(result.terrain, hazard.kind))
      Int(laid.armor) >= Int(needed.armor) and Int(laid.burial) >= Int(needed.burial)
    }
  }

  kinds = sea.hazards.filter_map(it => if it.area.has(square) { some(it.kind) } else { none })
  Ground { terrain: terrain_at(sea, square), hazard: kinds.min_by(kind => Int(kind)) }
}
