import json
import ./fixtures { at, block, close_shores, double_strait, hazard, strait }

test "a shore is open water that has land along one side" {
  var sea = strait()
  sea.protected = block(10, 0, 12, 5)
  expect sea.is_shore(at(10, 30))
  expect not sea.is_shore(at(9, 30)) and not sea.is_shore(at(11, 30))
  expect not sea.is_shore(at(10, 5))
}

test "a chart reads back from JSON, unless a depth is missing" {
  var sea = strait()
  sea.protected = block(20, 20, 22, 22)
  sea.hazards = [hazard("Roads", :anchorage, block(30, 1, 33, 2))]
  text = json.encode(sea)
  expect json.try_decode<Chart>(text) == sea
  expect json.try_decode<Chart>(text.replace("[-50,", "[")) is none
}

test "a landing settles on the nearest shore that's free" {
  var sea = strait()
  sea.start.square = at(30, 7)
  sea.settle(:start)
  expect sea.start.square == at(10, 7)
  sea.finish.square = at(10, 7)
  sea.settle(:finish)
  expect sea.finish.square == at(10, 6)
}

test "second landings are saved, and a chart with none is written and read as it always was" {
  expect json.try_decode<Chart>(json.encode(double_strait())) == double_strait()
  earlier = `{"name":"Test Strait","depths":`
    + json.encode(strait().depths)
    + `,"protected":[],"hazards":[],"start":{"name":"West","square":{"x":10,"y":30}},`
    + `"finish":{"name":"East","square":{"x":85,"y":30}},"approach_km":40}`
  expect json.try_decode<Chart>(earlier) == strait() and json.encode(strait()) == earlier
}

// Where West 2 starts, if these are the only shores besides those of West and East.
fn added_among(shores: [Square]) -> Square? {
  var sea = strait()
  close_shores(edit sea, [at(10, 30), at(85, 30)] + shores)
  if sea.add_second_landing(:start) { sea.square_of(:second_start) } else { none }
}

test "a second landing starts at least 50 km from the first if it can, and else as near as it can" {
  expect added_among([at(10, 21), at(10, 40), at(10, 19)]) == at(10, 40)
  expect added_among([at(10, 40), at(10, 20)]) == at(10, 20)
  expect added_among([at(10, 31), at(85, 0)]) == at(85, 0)
  expect added_among([at(10, 21), at(10, 33), at(10, 27)]) == at(10, 27)
  expect added_among([]) is none
}

test "a tie on one row goes west" {
  var sea = strait()
  fixtures.set_depth(edit sea, block(0, 0, 95, 29), -10)
  sea.start.square = at(40, 30)
  expect sea.add_second_landing(:start)
  expect sea.second_start == Landing { name: "West 2", square: at(30, 30) }
}

test "a landing that's moved onto another goes beside it, and no other moves" {
  (moved, other) = (each(Station.all), each(Station.all))
  if moved == other { return }
  var sea = double_strait()
  target = sea.square_of(other) else panic("it has all four")
  sea.move_landing(moved, target)
  expect sea.square_of(moved) == at(target.x, target.y - 1)
  expect Station.all.filter(it => sea.landing(it) != double_strait().landing(it)) == [moved]
}

test "a landing with no shore to go to still keeps off another's square" {
  var sea = double_strait()
  close_shores(edit sea, [at(10, 20), at(10, 40), at(85, 20)])
  sea.move_landing(:second_finish, at(85, 20))
  expect sea.square_of(:second_finish) == at(85, 40)
}
