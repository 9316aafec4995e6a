// Rounds a route's sections to tenths of a unit. Rounded one by one, they wouldn't add up to its
// length. So it's the marks between them that are rounded, and a section runs from one to the next.
import ./route { Route, Section, Stretch, start_of }
import ./step { Hectometers }
import ./units { Tenths, Unit }

// A section, with where it begins and how long it is as those are shown.
pub data Shown { stretch: Stretch, from: Tenths, length: Tenths }

// The tables, the profile's tips and the CSV all take their lengths from here.
pub fn shown_sections(laid: Route, unit: Unit) -> List<Shown> {
  claim result.size == laid.sections.size
  claim units.is_nearest(unit, result.sum(it => it.length), laid.length)
  claim every i, shown in result {
    shown.stretch.number == i + 1
      and shown.stretch.section == laid.sections[i]
      and shown.from == result[..i].sum(it => it.length)
      and units.is_within_a_tenth(unit, shown.from, start_of(laid.sections, i))
      and (unit != :km or shown.length == laid.sections[i].length)
  }

  stretches = laid.stretches()
  marks = along(laid, unit)
  var found = List<Shown>()
  for i, stretch in stretches {
    invariant found.size == i and found.sum(it => it.length) == marks[i]

    found.push(Shown { stretch, from: marks[i], length: marks[i + 1] - marks[i] })
  }

  found
}

// Where each section begins, and then where the last one ends.
fn along(laid: Route, unit: Unit) -> List<Tenths> {
  claim result.size == laid.sections.size + 1 and result[0] == 0
  claim units.is_nearest(unit, result[laid.sections.size], laid.length)
  claim every i, mark in result {
    units.is_within_a_tenth(unit, mark, start_of(laid.sections, i))
  }

  ups = choose_ups(laid.sections, unit)
  laid.stretches().map(it => unit.round(it.from, ups[it.number - 1])) + [unit.nearest(laid.length)]
}

// One way to round the marks so far.
data Way {
  // What's shown of each type of cable, up to its last mark.
  totals: List<Tenths>,
  is_up: Bool = false,
  // How far its marks are from their true places, in all.
  error: Int = 0,
  // Which way it carries on from, among those to the mark before.
  previous: Size = 0,
}

// Which marks to round up, so that no section, and no total by cable type, is out by a tenth. The
// nearest marks won't always do, since their errors can pile up on one type. But some choice does,
// as in Knuth's "Two-way rounding". Each total has just two values to take, so there are few ways.
fn choose_ups(sections: [Section], unit: Unit) -> List<Bool> {
  // A tenth of a kilometer is a hectometer, so there's nothing to choose.
  if unit == :km { return List.filled(sections.size + 1, false) }

  cables = Map.of(sections, it => (it.ground.cable(), true)).keys()
  var true_totals = List.filled(cables.size, 0)
  var ways_to_mark: List<List<Way>> = [[Way { totals: List.filled(cables.size, 0) }]]
  for i, section in sections {
    kind = cables.find(section.ground.cable()) else panic("every cable is listed")
    true_totals[kind] += section.length
    end = true_totals.sum()
    var best = Map<List<Tenths>, Way>()
    for previous, way in ways_to_mark[i] {
      for is_up in [false, true] {
        mark = unit.round(end, is_up)
        shown = mark - way.totals.sum()
        var totals = copy way.totals
        totals[kind] += shown
        error = way.error + error_of(unit, mark, end)
        if error_of(unit, shown, section.length) < unit.meters
            and error_of(unit, totals[kind], true_totals[kind]) < unit.meters
            and error < (best.get(totals)?.error else Int.max_value()) {
          best[totals] = Way { totals, is_up, error, previous }
        }
      }
    }

    ways_to_mark.push(best.values().sorted_by(it => it.error))
  }

  length = unit.nearest(true_totals.sum())
  var at = ways_to_mark[sections.size].find_where(it => it.totals.sum() == length)
    else panic("there's always a way")
  var ups = List<Bool>()
  for ways in reverse ways_to_mark {
    ups.push(ways[at].is_up)
    at = ways[at].previous
  }

  ups.reversed()
}

// In decimeters, of which a tenth of a unit has as many as the unit has meters.
fn error_of(unit: Unit, shown: Tenths, length: Hectometers) -> Int {
  (shown * unit.meters - length * 1000).abs()
}
