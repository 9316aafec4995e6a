// The stretches of a route that the pointer is on, which the chart and the profile both light up.
import ../rules/cable { Cable }
import ../rules/pair { Pair }
import ../rules/route { Route, Section }
import ../rules/step { Hectometers }

pub table Role | label: Str {
  main         | "Main"
  backup       | "Backup"
}

pub fn Role.route_in(self, pair: Pair) -> read Route {
  if self == :main { pair.main } else { pair.backup }
}

// A section, with its number and how far along the route it begins.
pub data Stretch { key number: Int, from: Hectometers, section: Section }

pub fn stretches(route: Route) -> List<Stretch> {
  var found = List<Stretch>(), from = 0
  for i, section in route.sections {
    found.push(Stretch { number: i + 1, from, section })
    from += section.length
  }

  found
}

pub type Target = section(Int) | cable(Cable)

var pointed: (Role, Target)? = none

pub fn point_at(role: Role, target: Target) { @pointed = (role, target) }

pub fn clear() { @pointed = none }

pub fn lit_stretches(role: Role, route: Route) -> List<Stretch> {
  (pointed_role, target) = @pointed else return []
  if pointed_role != role { return [] }
  stretches(route).filter(stretch => match target {
    :section(number) => stretch.number == number
    :cable(kind) => stretch.section.ground.cable() == kind
  })
}
