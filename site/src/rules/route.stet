// One cable from landing to landing. `lay` is the only way to make a Route.
import ./cable { Cable, Dollars, Ground }
import ./chart { Chart, End, Landing }
import ./grid { Square }
import ./step { Hectometers, Piece }

// A stretch of one kind of ground, and so of one kind of cable.
pub data Section { ground: Ground, length: Hectometers }

pub spec fn Section.cost(self) -> Dollars {
  cable.cost(cable.cable_for(@ground.terrain, @ground.hazard), @length)
}

pub fn Section.price(self) -> Dollars {
  claim result == @cost()

  @ground.cable().price(@length)
}

// A section, with its number and how far along the route it begins.
pub data Stretch { key number: Int, from: Hectometers, section: Section }

// How much of one kind of cable a route needs in all.
pub data Order { cable: Cable, length: Hectometers }

pub type Route {
  // Its landings at the first end and at the second.
  pub readonly from: Landing,
  pub readonly to: Landing,
  pub readonly path: List<Square>,
  pub readonly touched: Set<Square>,
  pub readonly length: Hectometers,
  pub readonly sections: List<Section>,
}
  claim @path.first() == @from.square and @path.last() == @to.square
  // The length is that of the line on the chart, and the sections add up to it exactly.
  claim @length == path_length(@path)
  claim @sections.sum(section => section.length) == @length
  claim every section in @sections { section.length > 0 }
  claim every square: Square { @touched.has(square) == passes(@path, square) }

spec fn path_length(path: [Square]) -> Int {
  if path.size < 2 { return 0 }
  path_length(path[..path.size - 1]) + step.length(path[path.size - 2], path[path.size - 1])
}

// The square that a path's hectometer `at` is in, counting from 0.
spec fn square_along(path: [Square], at: Int) -> Square {
  if path.size < 2 { return Square { x: 0, y: 0 } }
  earlier = path[..path.size - 1]
  if at < path_length(earlier) { return square_along(earlier, at) }
  step.square_along(path[path.size - 2], path[path.size - 1], at - path_length(earlier))
}

// How far along the route a section begins.
pub spec fn start_of(sections: [Section], i: Int) -> Hectometers {
  require 0 <= i <= sections.size

  sections[..i].sum(section => section.length)
}

// Whether every hectometer of every section lies on the ground that the section names.
pub spec fn follow_the_ground(sections: [Section], sea: Chart, path: [Square]) -> Bool {
  every i, section in sections {
    every at in start_of(sections, i)..start_of(sections, i) + section.length {
      section.ground == cable.ground_of(sea, square_along(path, at))
    }
  }
}

// Whether the line through a path's squares meets this square anywhere.
pub spec fn passes(path: [Square], square: Square) -> Bool {
  any i in 1..path.size { step.meets(path[i - 1], path[i], square) }
}

// The square where a path comes ashore at one end.
pub spec fn tip(path: [Square], end: End) -> Square? {
  if end == :start { path.first() } else { path.last() }
}

// Whether a path is an unbroken line from a shore landing at the first end to one at the second.
pub spec fn joins_landings(sea: Chart, path: [Square]) -> Bool {
  path.size >= 2
    and chart.has_landing_at(sea, :start, path[0])
    and chart.has_landing_at(sea, :finish, path[path.size - 1])
    and chart.has_shore_at(sea, path[0])
    and chart.has_shore_at(sea, path[path.size - 1])
    and every i in 1..path.size { step.is_step(path[i - 1], path[i]) }
}

pub spec fn names_its_landings(laid: Route, sea: Chart) -> Bool {
  (laid.from == sea.start or laid.from == sea.second_start)
    and (laid.to == sea.finish or laid.to == sea.second_finish)
}

pub spec fn stays_off_forbidden_ground(sea: Chart, path: [Square]) -> Bool {
  every square: Square {
    if passes(path, square) { not sea.is_forbidden(square) }
  }
}

// Surveys a path that anyone may have proposed. Returns none if no cable may be laid along it.
pub fn lay(sea: Chart, path: [Square]) -> Route? {
  claim (result is not none)
    == (joins_landings(sea, path) and stays_off_forbidden_ground(sea, path))
  claim if result is some(route) {
    route.path == path
      and names_its_landings(route, sea)
      and follow_the_ground(route.sections, sea, path)
  }

  if path.size < 2 { return none }
  from = try sea.landing_on(:start, path[0])
  to = try sea.landing_on(:finish, path[path.size - 1])
  if not sea.is_shore(from.square) or not sea.is_shore(to.square) { return none }
  for i in 1..path.size {
    if not step.is_step(path[i - 1], path[i]) { return none }
  }

  touched = touched_squares(path)
  for square in touched {
    if sea.is_forbidden(square) { return none }
  }

  some(Route { from, to, path, touched, length: measure(path), sections: divide(sea, path) })
}

fn touched_squares(path: [Square]) -> Set<Square> {
  proved require every i in 1..path.size { step.is_step(path[i - 1], path[i]) }
  claim every square: Square { result.has(square) == passes(path, square) }

  var touched = Set<Square>()
  for i in 1..path.size {
    // It has just the squares that the steps so far meet.
    invariant every square: Square {
      touched.has(square) == any j in 1..i { step.meets(path[j - 1], path[j], square) }
    }

    spec before = touched
    for square in step.touched(path[i - 1], path[i]) { touched.add(square) }
    prove every square: Square {
      touched.has(square) == (before.has(square) or step.meets(path[i - 1], path[i], square))
    }
  }

  touched
}

fn measure(path: [Square]) -> Hectometers {
  proved require not path.is_empty()
  claim result == path_length(path)

  var length = 0
  for i in 1..path.size { length += step.length(path[i - 1], path[i]) }

  length
}

fn divide(sea: Chart, path: [Square]) -> List<Section> {
  proved require not path.is_empty()
  proved require every i in 1..path.size { step.is_step(path[i - 1], path[i]) }
  claim result.sum(section => section.length) == path_length(path)
  claim every section in result { section.length > 0 }
  claim follow_the_ground(result, sea, path)

  var sections = List<Section>()
  for i in 1..path.size {
    invariant sections.sum(section => section.length) == path_length(path[..i])

    // Each piece keeps this, and so each step does.
    invariant follow_the_ground(sections, sea, path)

    pieces = step.pieces(path[i - 1], path[i])
    for j, piece in pieces {
      invariant sections.sum(it => it.length)
        == path_length(path[..i]) + pieces[..j].sum(it => it.length)
      invariant follow_the_ground(sections, sea, path)

      spec start = sections.sum(it => it.length)
      prove every at in start..start + piece.length { square_along(path, at) == piece.square } by {
        is_on_step(path, i, at)
      }

      ground = cable.ground_at(sea, piece.square)
      extend(edit sections, Section { ground, length: piece.length })
    }
  }

  sections
}

proof fn is_on_step(path: [Square], i: Int, at: Int) {
  require 1 <= i < path.size and path_length(path[..i]) <= at < path_length(path[..i + 1])
  claim square_along(path, at)
    == step.square_along(path[i - 1], path[i], at - path_length(path[..i]))
  claim at < path_length(path)

  if i < path.size - 1 { is_on_step(path[..path.size - 1], i, at) }
}

fn extend(edit sections: List<Section>, more: Section) {
  if sections.last()?.ground == more.ground {
    sections[sections.size - 1].length += more.length
  } else {
    sections.push(more)
  }
}

pub spec fn Route.cost(self) -> Dollars { @sections.sum(section => section.cost()) }

pub fn Route.price(self) -> Dollars {
  claim result == @cost()

  @sections.sum(section => section.price())
}

pub fn Route.stretches(self) -> List<Stretch> {
  claim result.size == @sections.size
  claim every i, stretch in result {
    stretch.number == i + 1
      and stretch.from == start_of(@sections, i)
      and stretch.section == @sections[i]
  }

  var found = List<Stretch>(), from = 0
  for i, section in @sections {
    found.push(Stretch { number: i + 1, from, section })
    from += section.length
  }

  found
}

// How much of one kind of cable these sections need.
pub spec fn length_of(needed: Cable, sections: [Section]) -> Hectometers {
  sections.sum(it => if cable.cable_for(it.ground.terrain, it.ground.hazard) == needed {
    it.length
  } else {
    0
  })
}

// One order for each kind of cable that the route uses, as they're first met.
pub fn Route.orders(self) -> List<Order> {
  claim result.sum(order => order.length) == @length
  claim result.sum(order => cable.cost(order.cable, order.length)) == @cost()
  claim every order in result { 0 < order.length == length_of(order.cable, @sections) }
  claim every later in 0..result.size {
    every earlier in 0..later { result[earlier].cable != result[later].cable }
  }

  var orders = List<Order>()
  for i, section in @sections {
    invariant orders.sum(order => order.length) == @sections[..i].sum(it => it.length)
    invariant orders.sum(it => cable.cost(it.cable, it.length))
      == @sections[..i].sum(it => it.cost())
    invariant every order in orders { 0 < order.length == length_of(order.cable, @sections[..i]) }
    invariant every kind: Cable {
      length_of(kind, @sections[..i]) == 0 or any order in orders { order.cable == kind }
    }

    invariant every later in 0..orders.size {
      every earlier in 0..later { orders[earlier].cable != orders[later].cable }
    }

    needed = section.ground.cable()
    if orders.find_where(order => order.cable == needed) is some(at) {
      orders[at].length += section.length
    } else {
      orders.push(Order { cable: needed, length: section.length })
    }
  }

  orders
}
