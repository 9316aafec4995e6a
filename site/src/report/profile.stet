// A side view of the seabed under a route, above a strip that shows its armor and burial.
import ../geometry { Point }
import ../rules/chart { Chart }
import ../rules/marks
import ../rules/route { Route, Stretch }
import ../rules/step { Hectometers }
import ../rules/units { Tenths }
import ../state/focus { Role }
import ../state/lengths
import ../wording

const left = 52.0
const span = 540.0
const top = 8.0
const drop = 92.0
const strip_top = top + drop + 5.0

// `scale_depth` is the depth at the bottom of the picture, which the two routes share.
pub view Profile(sea: Chart, route: Route, role: Role, scale_depth: Int) {
  live seabed = soundings(sea, route)
    .map(((along, depth)) => {
      Point { x: across(route, along), y: top + drop * F64(depth) / F64(scale_depth) }.written()
    })
    .join(" ")
  live sections = marks.shown_sections(route, lengths.unit)

  <svg
    class="profile"
    viewBox="0 0 600 140"
    role="img"
    aria-label="Depths along the {role.name} route, from {route.from.name} to {route.to.name}"
    on.pointerleave={focus.clear()}
  >
    <rect class="water" x={left} y={top} width={span} height={drop}/>
    <polygon class="ground" points="{left} {top + drop} {@seabed} {left + span} {top + drop}"/>
    for half in 0..=2 {
      y = top + drop * F64(half) / 2.0
      <line x1={left} x2={left + span} y1={y} y2={y}/>
      <text x={left - 6.0} y={y + 3.5} text-anchor="end">
        "{(scale_depth * half / 2).with_commas()} m"
      </text>
    }
    <polyline class="seabed" points={@seabed}/>
    for shown in @sections key shown.stretch.number {
      <Band route={route} role={role} stretch={shown.stretch} length={shown.length}/>
    }
    for stretch in focus.lit_stretches(role, route) {
      <rect
        class="lit"
        x={across(route, stretch.from)}
        y={top}
        width={breadth(route, stretch)}
        height={drop}
      />
    }
    <text class="name" x={left} y="135">{route.from.name}</text>
    <text class="name" x={left + span} y="135" text-anchor="end">{route.to.name}</text>
  </svg>
}

view Band(route: Route, role: Role, stretch: Stretch, length: Tenths) {
  live cable = stretch.section.ground.cable()
  live x = across(route, stretch.from)
  live width = breadth(route, stretch)

  <g class="band" on.pointerenter={focus.point_at(role, :section(stretch.number))}>
    <title>"{wording.cable(@cable)}, for {wording.length(length, lengths.unit)}"</title>
    <rect fill="transparent" x={@x} y={top} width={@width} height={drop + 20.0}/>
    <rect class="armor armor-{@cable.armor.name}" x={@x} y={strip_top} width={@width} height="9"/>
    if @cable.burial != :surface {
      <rect
        class="trench"
        x={@x}
        y={strip_top + 10.5}
        width={@width}
        height={if @cable.burial == :deep { 6 } else { 3 }}
      />
    }
  </g>
}

fn across(route: Route, along: Hectometers) -> F64 { left + span * F64(along) / F64(route.length) }

fn breadth(route: Route, stretch: Stretch) -> F64 {
  span * F64(stretch.section.length) / F64(route.length)
}

// The depth at each corner of a route, with how far along that is.
fn soundings(sea: Chart, route: Route) -> List<(Hectometers, Int)> {
  var found = List<(Hectometers, Int)>(), along = 0
  for i, square in route.path {
    if i > 0 { along += step.length(route.path[i - 1], square) }
    found.push((along, Int(sea.depth(square))))
  }

  found
}

// A round depth that's deep enough to show these routes.
pub fn scale_for(sea: Chart, routes: [Route]) -> Int {
  deepest = routes.flat_map(it => it.path.map(square => Int(sea.depth(square)))).max() else 1
  unit = if deepest <= 800 { 200 } else { 1000 }
  max(deepest.ceil_div(unit), 1) * unit
}
