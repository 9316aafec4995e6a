import json
import ./fixtures { at, block, hazard, strait }

test "a shore is open water that has land along one side" {
  var sea = strait()
  sea.protected = block(10, 0, 12, 5)
  expect sea.is_shore(at(10, 30))
  expect not sea.is_shore(at(9, 30)) and not sea.is_shore(at(11, 30))
  expect not sea.is_shore(at(10, 5))
}

test "a chart reads back from JSON, unless a depth is missing" {
  var sea = strait()
  sea.protected = block(20, 20, 22, 22)
  sea.hazards = [hazard("Roads", :anchorage, block(30, 1, 33, 2))]
  text = json.encode(sea)
  expect json.try_decode<Chart>(text) == sea
  expect json.try_decode<Chart>(text.replace("[-50,", "[")) is none
}

test "a landing settles on the nearest shore that's free" {
  var sea = strait()
  sea.start.square = at(30, 7)
  sea.settle(:start)
  expect sea.start.square == at(10, 7)
  sea.finish.square = at(10, 7)
  sea.settle(:finish)
  expect sea.finish.square == at(10, 6)
}
