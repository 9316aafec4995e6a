import ../rules/fixtures { at, block, hazard, set_depth, strait }
import ../search/pairs

fn painted(sea: Chart, paint: Paint, radius: F64, squares: [Square]) -> Chart {
  var stroke = Stroke(sea, paint, radius, center(squares[0]))
  for square in squares[1..] { stroke.move_to(center(square)) }
  stroke.finish()
}

test "a quick stroke leaves no holes, and a slow one comes out the same" {
  paint = each(Paint.protect, Paint.land, Paint.depth(3000), Paint.hazard(:fault))
  quick = painted(strait(), paint, 8.0, [at(20, 20), at(60, 20)])
  expect quick != strait()
  expect quick == painted(strait(), paint, 8.0, fixtures.along(20, 20, 60))
}

test "the depth brush reaches its depth in the middle, and slopes away" {
  sea = painted(strait(), :depth(2500), 20.0, [at(40, 30)])
  expect sea.depth(at(40, 30)) == 2500 and sea.depth(at(42, 30)) == 2500
  expect 100 < sea.depth(at(45, 30)) < 2500 and sea.depth(at(47, 30)) == 100
}

test "smoothing takes the steepness out of a step" {
  var sea = strait()
  set_depth(edit sea, block(40, 0, 60, 59), 900)
  expect sea.is_steep(at(40, 30))
  expect not painted(sea, :smooth, 20.0, [at(40, 30)]).is_steep(at(40, 30))
}

test "a stroke adds to a hazard only if it begins inside one of its kind" {
  var sea = strait()
  sea.hazards = [hazard("Old", :landslide, block(30, 30, 32, 32))]
  longer = painted(sea, :hazard(:landslide), 5.0, [at(31, 31), at(50, 31)])
  expect longer.hazards.size == 1 and longer.hazards[0].area.has(at(50, 31))
  expect painted(sea, :hazard(:landslide), 5.0, [at(50, 31), at(31, 31)]).hazards.size == 2
  expect painted(sea, :hazard(:fault), 5.0, [at(31, 31)]).hazards.map(it => it.name)
    == ["Old", "Gannet Fault"]
}

test "a stroke that's wholly on land marks nothing" {
  paint = each(Paint.protect, Paint.hazard(:anchorage))
  expect painted(strait(), paint, 10.0, [at(3, 5), at(3, 50)]) == strait()
}

type Radius = Int where 5 <= it <= 50

// Land can be dug away later, so a zone that skipped it would then have a hole.
test "a zone covers what it would with no land in the way, unless it touches no water" (
  patches: [fixtures.Patch; 4],
  corners: [Square; 3],
  radius: Radius,
  kind: HazardKind?,
) {
  paint = kind.map(it => Paint.hazard(it)) else Paint.protect
  before = fixtures.patched_strait(patches)
  flooded = Chart { ..before, depths: List.filled(grid.square_count, 100) }
  bare = Chart { ..flooded, hazards: [], protected: Set() }
  under_brush = painted(bare, :protect, F64(radius), corners).protected
  after = painted(before, paint, F64(radius), corners)
  if under_brush.all(it => before.is_land(it)) {
    expect after == before
  } else {
    expected = painted(flooded, paint, F64(radius), corners)
    expect after.hazards == expected.hazards and after.protected == expected.protected
  }
}

test "a hazard that's wholly erased is gone" {
  var sea = strait()
  sea.protected = block(30, 30, 30, 31)
  sea.hazards = [
    hazard("Small", :fault, block(30, 30, 30, 30)),
    hazard("Long", :fault, block(30, 30, 40, 30)),
  ]
  erased = painted(sea, :erase, 5.0, [at(30, 30)])
  expect erased.protected.size == 0
  expect erased.hazards == [hazard("Long", :fault, block(32, 30, 40, 30))]
}

test "a landing whose shore is painted over moves to the new shore" {
  paint = each(Paint.land, Paint.protect, Paint.depth(100))
  sea = painted(strait(), paint, 15.0, [at(10, 30)])
  expect sea.start.square != at(10, 30) and sea.is_shore(sea.start.square)
  expect sea.finish == strait().finish
}

test "even the thinnest wall of land closes a deep sea" {
  var sea = strait()
  set_depth(edit sea, block(12, 0, 83, 59), chart.deepest_sea)
  walled = painted(sea, :land, 5.0, [at(30, 0), at(each(30, 41, 55, 75), 59)])
  expect pairs.seek(walled).proposals.is_empty()
}

test "where two hazards of its kind overlap, a stroke adds to the one on top" {
  var sea = strait()
  sea.hazards = ["Under", "Over"].map(name => hazard(name, :fault, block(30, 30, 32, 32)))
  longer = painted(sea, :hazard(:fault), 5.0, [at(31, 31), at(50, 31)])
  expect longer.hazards.map(it => it.area.has(at(50, 31))) == [false, true]
}

// If a stroke were split in two, a pair could cross it twice and still be called independent.
test "a stroke is one hazard, whatever land and other hazards it crosses" (
  patches: [fixtures.Patch; 4],
  corners: [Square; 4],
  kind: HazardKind,
) {
  before = fixtures.patched_strait(patches)
  after = painted(before, :hazard(kind), 5.0, corners)
  water = corners.filter(square => not before.is_land(square))
  expect water.is_empty()
    or after.hazards.any(it => it.kind == kind and water.all(square => it.area.has(square)))
  expect after.hazards.count(it => not before.hazards.has(it)) <= 1
  expect Chart { ..after, hazards: before.hazards } == before
  for i, earlier in before.hazards {
    for square in earlier.area { expect after.hazards[i].area.has(square) }
  }
}

test "a new hazard is never named as another's twin" {
  var sea = strait()
  sea.hazards = [hazard("gannet SLIDE", :landslide, block(30, 30, 32, 32))]
  expect painted(sea, :hazard(:landslide), 5.0, [at(50, 31)]).hazards[1].name == "Skua Slide"
}

test "landings that are painted over together go to different shores, and the others stay" {
  var before = fixtures.double_strait()
  before.move_landing(:second_finish, at(85, 21))
  sea = painted(before, :protect, 5.0, [at(85, 21), at(85, 59)])
  expect sea.landings().map(it => it.square) == [at(10, 20), at(10, 40), at(85, 19), at(85, 18)]
}
