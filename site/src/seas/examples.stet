// The seas that come with the page.
import ../geometry { Point, Sweep }
import ../paint/stroke { water_in }
import ../rules/chart { Chart, Hazard, HazardKind, Landing }
import ./relief { Sketch }

pub fn marrow_sea() -> Chart {
  sketch = Sketch {
    seed: 11,
    land: [
      Sweep(-15.0, -20.0, -10.0, 320.0, 42.0),
      Sweep(0.0, 165.0, 40.0, 172.0, 22.0),
      Sweep(500.0, -20.0, 505.0, 320.0, 48.0),
      Sweep(480.0, 110.0, 440.0, 122.0, 22.0),
      Sweep(235.0, 22.0, 268.0, 34.0, 13.0),
    ],
    banks: [Sweep(255.0, 262.0, 290.0, 275.0, 10.0)],
  }

  var sea =
    chart_of("The Marrow Sea", sketch, ("Port Alder", 62.0, 172.0), ("Vesper Bay", 415.0, 125.0))
  protect(edit sea, Sweep(232.0, 160.0, 252.0, 148.0, 21.0))
  protect(edit sea, Sweep(222.0, 38.0, 280.0, 44.0, 22.0))
  add(edit sea, "Tern Slide", :landslide, Sweep(132.0, 128.0, 152.0, 182.0, 14.0))
  add(edit sea, "Alder Roads", :anchorage, Sweep(62.0, 208.0, 72.0, 212.0, 14.0))
  add(edit sea, "Vesper Roads", :anchorage, Sweep(405.0, 88.0, 415.0, 82.0, 14.0))
  add(edit sea, "Grebe Fault", :fault, Sweep(318.0, 72.0, 338.0, 160.0, 7.0))
  add(edit sea, "Herring Bank", :trawling, Sweep(252.0, 256.0, 296.0, 268.0, 22.0))
  sea
}

// Each landing is given by its name and a point near the shore that it's on.
pub fn chart_of(
  name: Str,
  sketch: Sketch,
  start: (Str, F64, F64),
  finish: (Str, F64, F64),
) -> Chart {
  var sea = Chart { name, depths: sketch.depths(), start: landing(start), finish: landing(finish) }
  sea.settle(:start)
  sea.settle(:finish)
  sea
}

fn landing(place: (Str, F64, F64)) -> Landing {
  (name, x, y) = place
  Landing { name, square: Point { x, y }.square() }
}

pub fn protect(edit sea: Chart, sweep: Sweep) {
  for square in water_in(sea, sweep) { sea.protected.add(square) }
}

pub fn add(edit sea: Chart, name: Str, kind: HazardKind, sweep: Sweep) {
  sea.hazards.push(Hazard { name, kind, area: Set.of(water_in(sea, sweep)) })
}
