// The two routes and their landings.
import ../geometry { center }
import ../rules/chart { Landing }
import ../rules/grid { Square }
import ../rules/pair { Pair }
import ../rules/route { Route }
import ../state/focus { Role }
import ./labels { GapMark, NameSite }

pub fn line(path: [Square]) -> Text { path.map(square => center(square).written()).join(" ") }

pub view Cable(route: Route, role: Role, is_cut: Bool) {
  live points = line(route.path)

  <g class="cable {role.name}" class.cut={is_cut}>
    // With a pathLength, a dash is measured in the route's own hectometers.
    for stretch in focus.lit_stretches(role, route) {
      <polyline
        class="glow"
        points={@points}
        pathLength={route.length}
        stroke-dasharray="0 {stretch.from} {stretch.section.length} {route.length}"
      />
    }
    <polyline class="casing" points={@points}/>
    <polyline class="core" points={@points}/>
  </g>
}

pub view Preview(pair: Pair) {
  <polyline class="preview main" points={line(pair.main.path)}/>
  <polyline class="preview backup" points={line(pair.backup.path)}/>
}

pub view NarrowestGap(mark: GapMark, label_size: F64) {
  live gap = mark.gap

  <g class="gap">
    <polyline points={line([@gap.main, @gap.backup])}/>
    if mark.label is some(site) {
      (from, to) = (labels.middle_of(@gap), labels.pointer_end(@gap, site, label_size))
      <line x1={from.x} y1={from.y} x2={to.x} y2={to.y}/>
      <text x={site.x} y={site.y} dy="0.35em">{labels.gap_words(@gap)}</text>
    }
  </g>
}

pub view Approach(landing: Landing, km: Int) {
  <circle class="approach" cx={center(landing.square).x} cy={center(landing.square).y} r={km}/>
}

pub view LandingMark(landing: Landing, name: NameSite) {
  live point = center(landing.square)

  <g class="landing">
    <circle cx={@point.x} cy={@point.y} r={labels.mark_radius}/>
    <circle class="dot" cx={@point.x} cy={@point.y} r="1.6"/>
    <text
      x={name.anchor.x}
      y={name.anchor.y}
      font-size={name.size}
      text-anchor={if name.ends_there { "end" } else { "start" }}
    >
      {landing.name}
    </text>
  </g>
}
