// A staged accident at one hazard, which shows what that would do to the pair.
import ../rules/chart { Hazard }
import ../rules/pair { Exposure }
import ./board
import ./focus { Role }
import ./planning

pub var position: Size? = none

pub data Accident { hazard: Hazard, exposure: Exposure }

pub live accident: Accident? = accident_at(@position)

fn accident_at(at: Size?) -> Accident? {
  index = try at
  Accident {
    hazard: try board.sea.hazards.get(index),
    exposure: try planning.shown?.exposures.get(index),
  }
}

pub fn Accident.cuts(self, role: Role) -> Bool {
  @exposure == :both or @exposure == if role == :main { Exposure.main } else { Exposure.backup }
}

// The route that carries the traffic, if either can.
pub fn Accident.carrier(self) -> Role? { Role.all.first_where(role => not @cuts(role)) }

pub fn toggle(at: Size) {
  @position = if @position == at { none } else { some(at) }
}

pub fn end() { @position = none }

// After a change to the chart, the position might be another hazard's.
task end_on_change {
  restart on board.sea

  end()
}
