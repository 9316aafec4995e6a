// Grows a believable seabed round a rough sketch of the land.
import extra/perlin
import ../geometry { Point, Sweep, ease }
import ../rules/chart { Depth, Depths }
import ../rules/grid

pub data Sketch {
  seed: u64,
  land: List<Sweep>,
  // Shallows that have no land of their own.
  banks: List<Sweep> = [],
  shelf_km: F64 = 32.0,
  floor_depth: F64 = 3400.0,
}

pub fn Sketch.depths(self) -> Depths {
  grid.every_square().map(square => @depth_at(geometry.center(square)))
}

fn Sketch.depth_at(self, point: Point) -> Depth {
  roughness = 17.0 * @noise(1, 75.0, point)
  offshore = distance_to(@land, point) + roughness
  depth = if offshore <= 0.0 {
    offshore * (6.0 + 5.0 * @noise(2, 40.0, point))
  } else {
    @sea_depth(min(offshore, max(distance_to(@banks, point) + roughness + 22.0, 9.0)), point)
  }

  depth.ceil().to_int_clamped(chart.highest_land, chart.deepest_sea)
}

// A shelf falls gently to its edge, and then a slope drops to the floor. Both vary in width, so
// some stretches of the slope are steep and some aren't.
fn Sketch.sea_depth(self, offshore: F64, point: Point) -> F64 {
  shelf = @shelf_km * (1.0 + 0.5 * @noise(3, 130.0, point))
  slope = 62.0 * (1.0 + 0.8 * @noise(4, 110.0, point))
  floor = @floor_depth * (1.0 + 0.3 * @noise(5, 90.0, point))
  190.0 * min(offshore / shelf, 1.0) + floor * ease(offshore, shelf - 3.0, shelf + slope)
}

fn Sketch.noise(self, layer: u64, spacing: F64, point: Point) -> F64 {
  noise = perlin.Noise { grid_spacing: spacing, seed: @seed +% layer, octaves: 3, gain: 0.42 }
  noise.sample(point.x, point.y)
}

fn distance_to(sweeps: [Sweep], point: Point) -> F64 {
  var nearest = geometry.width
  for sweep in sweeps { nearest = min(nearest, sweep.distance(point)) }
  nearest
}
