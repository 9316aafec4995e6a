// The rows of a route's two tables. They're kept out of the view so that their sums can be proved.
import fields
import ../rules/cable { Cable, Dollars }
import ../rules/route { Route, length_of, start_of }
import ../rules/step { Hectometers }
import ../wording

// A row of either table. One that sums up a cable type has no place along the route, or ground.
pub data Line {
  number: Int,
  from: Hectometers = 0,
  ground: Text = "",
  cable: Cable,
  length: Hectometers,
  price: Dollars,
}

pub Line is fields.Fields

spec fn add_up_to(lines: [Line], laid: Route) -> Bool {
  lines.sum(line => line.length) == laid.length
    and lines.sum(line => line.price) == laid.cost()
    and every line in lines { line.price == cable.cost(line.cable, line.length) }
}

pub fn section_lines(laid: Route) -> List<Line> {
  claim add_up_to(result, laid)
  claim result.size == laid.sections.size
  claim every i, section in laid.sections {
    result[i].from == start_of(laid.sections, i)
      and result[i].length == section.length
      and result[i].cable == cable.cable_for(section.ground.terrain, section.ground.hazard)
  }

  laid.stretches().map(it => Line {
    number: it.number,
    from: it.from,
    ground: wording.ground(it.section.ground),
    cable: it.section.ground.cable(),
    length: it.section.length,
    price: it.section.price(),
  })
}

pub fn type_lines(laid: Route) -> List<Line> {
  claim add_up_to(result, laid)
  claim every line in result { 0 < line.length == length_of(line.cable, laid.sections) }
  claim every later in 0..result.size {
    every earlier in 0..later { result[earlier].cable != result[later].cable }
  }

  orders = laid.orders().sorted_by(it => (Int(it.cable.armor), Int(it.cable.burial)))
  var lines = List<Line>()
  for i, order in orders {
    invariant lines.sum(it => it.length) == orders[..i].sum(it => it.length)
    invariant lines.sum(it => it.price) == orders[..i].sum(it => cable.cost(it.cable, it.length))
    invariant lines.size == i and every j, line in lines {
      line.cable == orders[j].cable
        and line.length == orders[j].length
        and line.price == cable.cost(line.cable, line.length)
    }

    price = order.cable.price(order.length)
    lines.push(Line { number: i + 1, cable: order.cable, length: order.length, price })
  }

  lines
}
