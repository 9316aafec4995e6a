import ./fixtures { along, at, block, hazard, set_depth, strait }

test "a straight route is cut into sections where the ground changes" {
  var sea = strait()
  set_depth(edit sea, block(30, 0, 49, 59), 2000)
  sea.hazards = [hazard("Roads", :anchorage, block(60, 30, 61, 30))]
  route = fixtures.laid(sea, along(30, 10, 85))
  expect route.length == 3750
  expect route.sections.map(it => (it.ground.terrain, it.length)) == [
    (:shelf, 925), (:steep, 100), (:deep, 900), (:steep, 100),
    (:shelf, 450), (:shelf, 100), (:shelf, 1175),
  ]
  expect route.orders().map(it => (it.cable.dollars_per_km(), it.length))
    == [(52_000, 2550), (55_000, 200), (18_000, 900), (100_000, 100)]
  expect route.price() == 255 * 52_000 + 20 * 55_000 + 90 * 18_000 + 10 * 100_000
}

test "a route may not so much as touch the corner of a protected square" {
  var sea = strait()
  path = along(30, 10, 40) + along(31, 41, 84) + [at(85, 30)]
  expect lay(sea, path)?.length == 73 * 50 + 2 * 71
  sea.protected = block(41, 30, 41, 30)
  expect lay(sea, path) is none
}

test "a knight's step can't jump over land" {
  var sea = strait()
  path = along(30, 10, 40) + along(31, 42, 84) + [at(85, 30)]
  set_depth(edit sea, block(42, 30, 42, 30), 0)
  expect lay(sea, path) is not none
  set_depth(edit sea, block(41, 31, 41, 31), 0)
  expect lay(sea, path) is none
}

test "a path is refused if it's empty, broken or short of a landing" {
  sea = strait()
  expect lay(sea, []) is none
  expect lay(sea, along(30, 10, 40) + along(30, 42, 85)) is none
  expect lay(sea, along(30, 10, 84)) is none
}
