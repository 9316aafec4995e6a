// The rows of a route's two tables. They're kept out of the view so that their sums can be proved.
import fields
import ../rules/cable { Cable, Dollars }
import ../rules/marks
import ../rules/route { Order, Route, length_of, start_of }
import ../rules/units { Tenths, Unit }
import ../wording

// A row of either table. One that sums up a cable type has no place along the route, or ground.
pub data Line {
  number: Int,
  from: Tenths = 0,
  ground: Text = "",
  cable: Cable,
  length: Tenths,
  price: Dollars,
}

pub Line is fields.Fields

// The lengths add up to the route's, as that's shown. The prices are the same in any unit.
spec fn add_up_to(lines: [Line], laid: Route, unit: Unit) -> Bool {
  units.is_nearest(unit, lines.sum(line => line.length), laid.length)
    and lines.sum(line => line.price) == laid.cost()
}

pub fn section_lines(laid: Route, unit: Unit) -> List<Line> {
  claim add_up_to(result, laid, unit)
  claim result.size == laid.sections.size
  claim every i, section in laid.sections {
    result[i].from == result[..i].sum(line => line.length)
      and units.is_within_a_tenth(unit, result[i].from, start_of(laid.sections, i))
      and result[i].cable == cable.cable_for(section.ground.terrain, section.ground.hazard)
      and result[i].price == cable.cost(result[i].cable, section.length)
  }

  claim if unit == :km {
    every i, section in laid.sections { result[i].length == section.length }
  }

  marks.shown_sections(laid, unit).map(shown => Line {
    number: shown.stretch.number,
    from: shown.from,
    ground: wording.ground(shown.stretch.section.ground),
    cable: shown.stretch.section.ground.cable(),
    length: shown.length,
    price: shown.stretch.section.price(),
  })
}

// How much of one kind of cable these rows show.
spec fn shown_of(needed: Cable, lines: [Line]) -> Tenths {
  lines.sum(it => if it.cable == needed { it.length } else { 0 })
}

pub fn type_lines(laid: Route, unit: Unit) -> List<Line> {
  claim add_up_to(result, laid, unit)
  claim every line in result {
    line.length == shown_of(line.cable, section_lines(laid, unit))
      and length_of(line.cable, laid.sections) > 0
      and line.price == cable.cost(line.cable, length_of(line.cable, laid.sections))
  }

  claim if unit == :km {
    every line in result { line.length == length_of(line.cable, laid.sections) }
  }

  claim every later in 0..result.size {
    every earlier in 0..later { result[earlier].cable != result[later].cable }
  }

  orders = laid.orders().sorted_by(it => (Int(it.cable.armor), Int(it.cable.burial)))
  shown = shown_lengths(orders, section_lines(laid, unit))
  var lines = List<Line>()
  for i, order in orders {
    invariant lines.sum(it => it.price) == orders[..i].sum(it => cable.cost(it.cable, it.length))
    invariant lines.size == i and every j, line in lines {
      line.cable == orders[j].cable
        and line.length == shown[j]
        and line.price == cable.cost(line.cable, orders[j].length)
    }

    price = order.cable.price(order.length)
    lines.push(Line { number: i + 1, cable: order.cable, length: shown[i], price })
  }

  lines
}

// Each order is shown as the sum of its sections, so that the two tables agree.
fn shown_lengths(orders: [Order], sections: [Line]) -> List<Tenths> {
  proved require every later in 0..orders.size {
    every earlier in 0..later { orders[earlier].cable != orders[later].cable }
  }

  claim result.size == orders.size and result.sum() == sections.sum(it => it.length)
  claim every j, order in orders { result[j] == shown_of(order.cable, sections) }

  var shown = List.filled(orders.size, 0)
  for section in sections {
    at = orders.find_where(it => it.cable == section.cable) else panic("every cable has an order")
    shown[at] += section.length
  }

  shown
}
