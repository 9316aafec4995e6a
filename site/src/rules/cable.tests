import ./fixtures { at, block, hazard, set_depth, strait }

fn terrain_of_basin(depth: chart.Depth) -> Terrain {
  var sea = strait()
  set_depth(edit sea, block(40, 20, 50, 30), depth)
  terrain_at(sea, at(45, 25))
}

test "the shelf ends at 200 m, and deep water begins after 1,500 m" {
  expect [200, 201, 1500, 1501].map(it => terrain_of_basin(it)) == [:shelf, :slope, :slope, :deep]
}

test "a drop of 500 m is steep at both its top and its foot" {
  var sea = strait()
  set_depth(edit sea, block(40, 0, 50, 59), 599)
  expect [39, 40].map(x => terrain_at(sea, at(x, 9))) == [:shelf, :slope]
  set_depth(edit sea, block(40, 0, 50, 59), 600)
  expect [38, 39, 40, 41].map(x => terrain_at(sea, at(x, 9))) == [:shelf, :steep, :steep, :slope]
}

test "high land doesn't make the water beside it steep" {
  var sea = strait()
  set_depth(edit sea, block(9, 0, 9, 59), -400)
  expect terrain_at(sea, at(10, 9)) == :shelf
}

test "an anchorage is buried deep, even where another hazard was painted first" {
  var sea = strait()
  sea.hazards = [
    hazard("Nets", :trawling, block(20, 20, 30, 30)),
    hazard("Roads", :anchorage, block(30, 30, 35, 35)),
  ]
  prices = [19, 29, 30].map(i => ground_at(sea, at(i, i)).cable().dollars_per_km())
  expect prices == [52_000, 71_000, 100_000]
}
