// The stretches of a route that the pointer or the focus is on, for the chart and profile to light.
import ../rules/cable { Cable }
import ../rules/pair { Pair }
import ../rules/route { Route, Stretch }

pub table Role | label: Str {
  main         | "Main"
  backup       | "Backup"
}

pub fn Role.route_in(self, pair: Pair) -> read Route {
  if self == :main { pair.main } else { pair.backup }
}

pub type Target = section(Int) | cable(Cable)

var pointed: (Role, Target)? = none

pub fn point_at(role: Role, target: Target) { @pointed = (role, target) }

pub fn clear() { @pointed = none }

pub fn lit_stretches(role: Role, route: Route) -> List<Stretch> {
  (pointed_role, target) = @pointed else return []
  if pointed_role != role { return [] }
  route.stretches().filter(stretch => match target {
    :section(number) => stretch.number == number
    :cable(kind) => stretch.section.ground.cable() == kind
  })
}
