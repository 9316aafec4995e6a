import ../rules/fixtures { Patch, along, at, block, patched_strait, strait }

// Lowers each square's price until nothing changes. It shares no code with the search.
fn least_price(sea: Chart) -> Dollars? {
  squares = grid.every_square()
  cables = squares.map(square => cable.ground_at(sea, square).cable())
  var least: List<Dollars?> = List.filled(square_count, none), pending = Deque<Square>()
  least[sea.start.square.index()] = 0
  pending.push_back(sea.start.square)
  while pending.pop_front() is some(from) {
    so_far = least[from.index()] else panic("it was never reached")
    for i in 0..25 {
      to = Square.of(from.x + i % 5 - 2, from.y + i / 5 - 2) else continue
      if not step.is_step(from, to) { continue }
      if step.touched(from, to).any(square => sea.is_forbidden(square)) { continue }
      price = so_far + step.pieces(from, to).sum(it => cables[it.square.index()].price(it.length))
      if least[to.index()] is some(known) and known <= price { continue }
      least[to.index()] = price
      pending.push_back(to)
    }
  }

  least[sea.finish.square.index()]
}

test "the cheapest path costs what a plain search says, and exists just when it says" (
  patches: [Patch; 6],
) {
  set_time_limit(120s)
  sea = patched_strait(patches)
  found = Network(sea).cheapest(no_tolls())
  laid = found.map(path => fixtures.laid(sea, path))
  expect laid.map(it => it.price()) == least_price(sea)
}

test "on even ground, the path is straight" {
  expect Network(strait()).cheapest(no_tolls()) == along(30, 10, 85)
}

test "a path can't slip through a diagonal wall" {
  var sea = strait()
  sea.protected = Set.of(List.filled_by(60, y => at(20 + y, y)))
  expect Network(sea).cheapest(no_tolls()) is none
}

test "a toll is paid only if going round would cost more" {
  var tolls = no_tolls()
  for square in block(50, 25, 50, 35) { tolls[square.index()] = 1000 }
  expect Network(strait()).cheapest(tolls) == along(30, 10, 85)
  for square in block(50, 25, 50, 35) { tolls[square.index()] = 10_000_000 }
  path = Network(strait()).cheapest(tolls) else panic("there's no path")
  expect path.any(square => (square.y - 30).abs() > 5)
}
