import ../geometry { Point }
import ../rules/offer
import ../rules/pair { Pair }
import ../search/pairs
import ./invention

fn pair_at_20_km(sea: Chart) -> Pair {
  found = pair.judge_all(sea, pairs.seek(sea).proposals)
  found[pair.best(found, 20) else panic("no pair was found")]
}

test "every example but the puzzle has an independent pair" {
  example = each(Example.all)
  expect pair_at_20_km(example.chart()).is_independent() == (example != :narrows)
}

test "the puzzle is solved by moving a landing" {
  var sea = Example.narrows.chart()
  sea.finish.square = Point { x: 445.0, y: 100.0 }.square()
  sea.settle(:finish)
  expect pair_at_20_km(sea).is_independent()
}

test "an invented sea has hazards, and can be crossed" (seed: Int) {
  set_time_limit(120s)
  sea = invention.invent(seed)
  expect sea.hazards.size >= 4 and not pairs.seek(sea).proposals.is_empty()
  expect not sea.has_second_landing()
}

// These are the prices, in hundreds of dollars, from before a chart could have a second landing.
table prices_by_separation(example: Example) -> [Int; 7] {
  :marrow  => [200_813, 203_511, 207_861, 208_668, 214_058, 218_773, 230_017]
  :narrows => [315_356, 317_350, 317_792, 319_742, 322_260, 326_260, 333_739]
  :isles   => [253_513, 253_513, 257_001, 261_818, 267_913, 276_506, 285_082]
  :blank   => [195_724, 196_480, 201_916, 203_540, 206_268, 215_368, 230_164]
}

test "the examples have no second landings, and cost what they always did" {
  example = each(Example.all)
  sea = example.chart()
  expect not sea.has_second_landing()
  expect offer.judge(sea, pairs.seek(sea).proposals).map(it => it.pair?.price())
    == prices_by_separation(example).map(hundreds => some(hundreds * 100))
}
