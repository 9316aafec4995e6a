import ./fixtures { block, detour, hazard, strait }

fn proposals(offsets: [(Int, Int)]) -> List<Proposal> {
  offsets.map(((first, second)) => Proposal { first: detour(first), second: detour(second) })
}

fn gaps(offers: [Offer]) -> List<Int?> { offers.map(it => it.pair?.gap.whole_km()) }

test "each separation is offered the cheapest pair that keeps it, in whatever order they came" {
  offers = judge(strait(), proposals([(-4, 4), (0, 1), (-2, 3)]))
  expect gaps(offers) == [some(0), some(20), some(20), some(35), none, none, none]
}

test "a separation with no pair falls back to the widest that has one" {
  offers = judge(strait(), proposals([(0, 1), (-2, 3)]))
  expect [0, 10, 20, 30, 60].map(km => choose(offers, u8(km))?.km)
    == [some(0), some(10), some(20), some(20), some(20)]
}

test "nothing is chosen if no proposal may be laid" {
  var sea = strait()
  sea.protected = block(47, 30, 47, 30)
  expect choose(judge(sea, proposals([(0, 5), (5, 0)])), 60) is none
  expect choose(judge(sea, []), 0) is none
}

test "a wider separation can cost less, if it shares a hazard" {
  var sea = strait()
  sea.hazards = [hazard("Slide", :landslide, block(50, 25, 50, 35))]
  offers = judge(sea, proposals([(19, 20), (-2, 3)]))
  (narrow, wide) = (offers[0].pair else panic("no pair"), offers[2].pair else panic("no pair"))
  expect narrow.is_independent() and not wide.is_independent() and wide.price() < narrow.price()
}
