// Turns a sketch into a chart, and marks it up.
import ../geometry { Point, Sweep }
import ../rules/chart { Chart, Hazard, HazardKind, Landing }
import ../rules/grid { Square }
import ./relief { Sketch }

// Each landing is given by its name and a point near the shore that it's on.
pub fn chart_of(
  name: Str,
  sketch: Sketch,
  start: (Str, F64, F64),
  finish: (Str, F64, F64),
) -> Chart {
  var sea = Chart { name, depths: sketch.depths(), start: landing(start), finish: landing(finish) }
  sea.settle(:start)
  sea.settle(:finish)
  sea
}

fn landing(place: (Str, F64, F64)) -> Landing {
  (name, x, y) = place
  Landing { name, square: Point { x, y }.square() }
}

fn water_in(sea: Chart, sweep: Sweep) -> List<Square> {
  sweep.squares().filter(square => not sea.is_land(square))
}

pub fn protect(edit sea: Chart, sweep: Sweep) {
  for square in water_in(sea, sweep) { sea.protected.add(square) }
}

pub fn add(edit sea: Chart, name: Str, kind: HazardKind, sweep: Sweep) {
  area = Set.of(water_in(sea, sweep))
  if area.size > 0 { sea.hazards.push(Hazard { name, kind, area }) }
}
