// The price of every step that a cable could take, and the cheapest way through them.
import ../rules/cable { Dollars }
import ../rules/chart { Chart }
import ../rules/grid { Square, square_count }
import ../rules/step

// A toll is added to a step for each square that it touches. This one closes the square.
pub const closed = -1

const unreached = 1 << 52

// Prices are whole hundreds of dollars, so this only breaks ties, in favor of straight runs.
const bend_penalty = 1

// One of the sixteen steps. Its squares are given by how far their indexes are from the first's.
data Heading { dx: Int, dy: Int, offset: Int, touched: List<Int>, pieces: List<(Int, Int)> }

const headings: List<Heading> = list_headings()

fn list_headings() -> List<Heading> {
  from = Square { x: 2, y: 2 }
  var found = List<Heading>()
  for to in grid.every_square() {
    if not step.is_step(from, to) { continue }
    found.push(Heading {
      dx: to.x - from.x,
      dy: to.y - from.y,
      offset: to.index() - from.index(),
      touched: step.touched(from, to)[1..].map(square => square.index() - from.index()),
      pieces: step.pieces(from, to).map(it => (it.square.index() - from.index(), it.length)),
    })
  }

  found
}

pub type Network {
  start: Int,
  finish: Int,
  // For each square, there's a price for each heading, or `closed`.
  step_prices: List<Dollars>,
  // What it costs to reach the finish from each square without tolls, which guides every search.
  estimates: List<Dollars>,
}

pub fn no_tolls() -> List<Dollars> { List.filled(square_count, 0) }

// This leads from one first landing to the other.
pub fn Network.new(sea: Chart) -> Network {
  var network = Network {
    start: sea.start.square.index(),
    finish: sea.finish.square.index(),
    step_prices: price_steps(sea),
    estimates: [],
  }

  network.estimate()
  network
}

// The same prices, for a cable between other landings.
pub fn Network.between(self, from: Square, to: Square) -> Network {
  var network = Network { ..self, start: from.index(), finish: to.index() }
  if network.finish != @finish { network.estimate() }
  network
}

fn Network.estimate(edit self) {
  @estimates = List.filled(square_count, 0)

  // Rounding down takes out the penalties for bends.
  spent = @explore(@finish, none, no_tolls()).spent
  @estimates = spent.map(price => price - price % 100)
}

fn price_steps(sea: Chart) -> List<Dollars> {
  squares = grid.every_square()
  rates = squares.map(square => {
    if sea.is_forbidden(square) { closed } else { cable.ground_at(sea, square).cable().price(1) }
  })

  var prices = List<Dollars>()
  for from, square in squares {
    for heading in headings {
      is_open = rates[from] != closed
        and 0 <= square.x + heading.dx < grid.columns
        and 0 <= square.y + heading.dy < grid.rows
        and heading.touched.all(offset => rates[from + offset] != closed)
      prices.push(if is_open { heading.price(rates, from) } else { closed })
    }
  }

  prices
}

fn Heading.price(self, rates: [Dollars], from: Int) -> Dollars {
  @pieces.sum(((offset, length)) => rates[from + offset] * length)
}

fn Heading.toll(self, tolls: [Dollars], from: Int) -> Dollars {
  var total = 0
  for offset in @touched {
    if tolls[from + offset] == closed { return closed }
    total += tolls[from + offset]
  }

  total
}

// For each square, the least that reaching it has cost, and the heading that it was reached by.
data Trail { spent: List<Dollars>, arrivals: List<Int> }

data Visit { estimate: Dollars, square: Int }

fn is_sooner(a: Visit, b: Visit) -> Bool { a.estimate < b.estimate }

// This is A*. With no goal, it goes on until it has reached all that it can.
fn Network.explore(self, origin: Int, goal: Int?, tolls: [Dollars]) -> Trail {
  var spent = List.filled(square_count, unreached), arrivals = List.filled(square_count, 0)
  var is_done = List.filled(square_count, false), queue = Heap<Visit>()
  spent[origin] = 0
  queue.push(Visit { estimate: 0, square: origin }, is_sooner)
  while queue.pop(is_sooner) is some(visit) {
    from = visit.square
    if from == goal { break }
    if is_done[from] { continue }
    is_done[from] = true
    for i, heading in headings {
      price = @step_prices[from * headings.size + i]
      to = from + heading.offset
      if price == closed or spent[from] + price >= spent[to] { continue }
      toll = heading.toll(tolls, from)
      total = spent[from] + price + toll + if i == arrivals[from] { 0 } else { bend_penalty }
      if toll == closed or total >= spent[to] { continue }
      spent[to] = total
      arrivals[to] = i
      queue.push(Visit { estimate: total + @estimates[to], square: to }, is_sooner)
    }
  }

  Trail { spent, arrivals }
}

// The path between the landings whose price and tolls come to the least, if there's any.
pub fn Network.cheapest(self, tolls: [Dollars]) -> List<Square>? {
  if @start == @finish or tolls[@start] == closed { return none }
  trail = @explore(@start, @finish, tolls)
  if trail.spent[@finish] == unreached { return none }

  var path: List<Square> = [Square.at(@finish)], at = @finish
  while at != @start {
    at -= headings[trail.arrivals[at]].offset
    path.push(Square.at(at))
  }

  path.reversed()
}
