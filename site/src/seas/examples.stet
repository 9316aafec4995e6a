// The seas that come with the page.
import ../geometry { Sweep }
import ../rules/chart { Chart }
import ./drafting { add, chart_of, protect }
import ./relief { Sketch }

pub table Example | label: Str        | summary: Str {
  marrow          | "The Marrow Sea"  | "A deep basin between two capes"
  narrows         | "Gullet Narrows"  | "A puzzle: make this pair independent"
  isles           | "The Ember Isles" | "Islands, faults and little room"
  blank           | "Open Water"      | "Two bare coasts to paint on"
}

pub fn Example.chart(self) -> Chart {
  match self {
    :marrow => marrow_sea()
    :narrows => gullet_narrows()
    :isles => ember_isles()
    :blank => open_water()
  }
}

fn marrow_sea() -> Chart {
  sketch = Sketch {
    seed: 11,
    land: [
      Sweep(-15.0, -20.0, -10.0, 320.0, 42.0),
      Sweep(0.0, 165.0, 40.0, 172.0, 22.0),
      Sweep(500.0, -20.0, 505.0, 320.0, 48.0),
      Sweep(480.0, 110.0, 440.0, 122.0, 22.0),
      Sweep(235.0, 22.0, 268.0, 34.0, 13.0),
    ],
    banks: [Sweep(255.0, 262.0, 290.0, 275.0, 10.0)],
  }

  var sea = chart_of(
    Example.marrow.label,
    sketch,
    ("Port Alder", 62.0, 172.0),
    ("Vesper Bay", 415.0, 125.0),
  )
  protect(edit sea, Sweep(232.0, 160.0, 252.0, 148.0, 21.0))
  protect(edit sea, Sweep(222.0, 38.0, 280.0, 44.0, 22.0))
  add(edit sea, "Tern Slide", :landslide, Sweep(132.0, 128.0, 152.0, 182.0, 14.0))
  add(edit sea, "Alder Roads", :anchorage, Sweep(62.0, 208.0, 72.0, 212.0, 14.0))
  add(edit sea, "Vesper Roads", :anchorage, Sweep(405.0, 88.0, 415.0, 82.0, 14.0))
  add(edit sea, "Grebe Fault", :fault, Sweep(318.0, 72.0, 338.0, 160.0, 7.0))
  add(edit sea, "Herring Bank", :trawling, Sweep(252.0, 256.0, 296.0, 268.0, 22.0))
  sea
}

fn gullet_narrows() -> Chart {
  sketch = Sketch {
    seed: 23,
    land: [
      Sweep(-20.0, 0.0, -5.0, 320.0, 45.0),
      Sweep(0.0, -25.0, 480.0, -30.0, 42.0),
      Sweep(225.0, 0.0, 245.0, 62.0, 36.0),
      Sweep(270.0, 310.0, 255.0, 252.0, 40.0),
      Sweep(240.0, 158.0, 262.0, 156.0, 13.0),
      Sweep(505.0, 0.0, 485.0, 320.0, 48.0),
    ],
    shelf_km: 24.0,
    floor_depth: 2300.0,
  }

  var sea =
    chart_of(Example.narrows.label, sketch, ("Saltgate", 40.0, 170.0), ("Kingsferry", 440.0, 160.0))
  protect(edit sea, Sweep(120.0, 60.0, 160.0, 50.0, 26.0))
  add(edit sea, "Kingsferry Roads", :anchorage, Sweep(432.0, 160.0, 418.0, 176.0, 20.0))
  add(edit sea, "North Gullet Bank", :trawling, Sweep(245.0, 105.0, 255.0, 132.0, 19.0))
  add(edit sea, "South Gullet Roads", :anchorage, Sweep(250.0, 182.0, 246.0, 205.0, 16.0))
  add(edit sea, "Cutter's Slide", :landslide, Sweep(110.0, 150.0, 135.0, 215.0, 14.0))
  sea
}

fn ember_isles() -> Chart {
  sketch = Sketch {
    seed: 42,
    land: [
      Sweep(-10.0, 240.0, 60.0, 310.0, 50.0),
      Sweep(430.0, -10.0, 490.0, 55.0, 48.0),
      Sweep(150.0, 70.0, 172.0, 88.0, 15.0),
      Sweep(238.0, 148.0, 252.0, 160.0, 14.0),
      Sweep(335.0, 222.0, 365.0, 238.0, 17.0),
      Sweep(62.0, 30.0, 70.0, 36.0, 11.0),
    ],
    shelf_km: 15.0,
    floor_depth: 4300.0,
  }

  var sea =
    chart_of(Example.isles.label, sketch, ("Caldera", 62.0, 238.0), ("Point Ash", 425.0, 58.0))
  protect(edit sea, Sweep(238.0, 148.0, 252.0, 160.0, 30.0))
  protect(edit sea, Sweep(62.0, 30.0, 110.0, 50.0, 26.0))
  add(edit sea, "Cinder Slide", :landslide, Sweep(178.0, 104.0, 170.0, 160.0, 15.0))
  add(edit sea, "Pumice Slide", :landslide, Sweep(335.0, 196.0, 312.0, 150.0, 14.0))
  add(edit sea, "Long Fault", :fault, Sweep(130.0, 190.0, 235.0, 285.0, 7.0))
  add(edit sea, "Forge Fault", :fault, Sweep(275.0, 15.0, 365.0, 118.0, 7.0))
  add(edit sea, "Ash Roads", :anchorage, Sweep(385.0, 14.0, 388.0, 28.0, 14.0))
  add(edit sea, "Tuna Bank", :trawling, Sweep(380.0, 215.0, 392.0, 250.0, 20.0))
  sea
}

fn open_water() -> Chart {
  land = [Sweep(-10.0, -20.0, -10.0, 320.0, 55.0), Sweep(490.0, -20.0, 490.0, 320.0, 55.0)]
  sketch = Sketch { seed: 5, land, floor_depth: 2400.0 }
  chart_of(Example.blank.label, sketch, ("Westhaven", 45.0, 150.0), ("Eastwick", 435.0, 150.0))
}
