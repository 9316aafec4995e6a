import ../geometry { Point }
import ../rules/pair { Pair }
import ../search/pairs
import ./invention

fn pair_at_20_km(sea: Chart) -> Pair {
  found = pair.judge_all(sea, pairs.seek(sea).proposals)
  found[pair.best(found, 20) else panic("no pair was found")]
}

test "every example but the puzzle has an independent pair" {
  example = each(Example.all)
  expect pair_at_20_km(example.chart()).is_independent() == (example != :narrows)
}

test "the puzzle is solved by moving a landing" {
  var sea = Example.narrows.chart()
  sea.finish.square = Point { x: 445.0, y: 100.0 }.square()
  sea.settle(:finish)
  expect pair_at_20_km(sea).is_independent()
}

test "an invented sea has hazards, and can be crossed" (seed: Int) {
  set_time_limit(120s)
  sea = invention.invent(seed)
  expect sea.hazards.size >= 4 and not pairs.seek(sea).proposals.is_empty()
}
