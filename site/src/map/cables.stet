// The two routes and their landings.
import ../geometry { center }
import ../rules/chart { Landing }
import ../rules/grid { Square }
import ../rules/pair { Pair }
import ../rules/route { Route }
import ../rules/separation { Gap }
import ../state/focus { Role }

pub fn line(path: [Square]) -> Text { path.map(square => center(square).written()).join(" ") }

pub view Cable(route: Route, role: Role, is_cut: Bool) {
  live points = line(route.path)

  <g class="cable {role.name}" class.cut={is_cut}>
    // With a pathLength, a dash is measured in the route's own hectometers.
    for stretch in focus.lit_stretches(role, route) {
      <polyline
        class="glow"
        points={@points}
        pathLength={route.length}
        stroke-dasharray="0 {stretch.from} {stretch.section.length} {route.length}"
      />
    }
    <polyline class="casing" points={@points}/>
    <polyline class="core" points={@points}/>
  </g>
}

pub view Preview(pair: Pair) {
  <polyline class="preview main" points={line(pair.main.path)}/>
  <polyline class="preview backup" points={line(pair.backup.path)}/>
}

pub view NarrowestGap(gap: Gap) {
  live middle = center(gap.main).toward(center(gap.backup), 0.5)

  <g class="gap">
    <polyline points={line([gap.main, gap.backup])}/>
    <text x={@middle.x} y={@middle.y + 2.0}>"≥ {gap.whole_km()} km"</text>
  </g>
}

pub view Approach(landing: Landing, km: Int) {
  <circle class="approach" cx={center(landing.square).x} cy={center(landing.square).y} r={km}/>
}

// The name goes beside the mark, on the side that faces away from the middle of the sea. If it
// wouldn't fit there, as on a phone, it goes above, against the chart's edge.
pub view LandingMark(landing: Landing) {
  live point = center(landing.square)
  live is_western = @point.x < geometry.width / 2.0
  live outward = if @is_western { -1.0 } else { 1.0 }
  live room = min(@point.x, geometry.width - @point.x)
  live fits = @room > 10.0 + 3.9 * F64(landing.name.char_count())

  <g
    class="landing"
    class.western={@is_western}
    class.fits={@fits}
    transform="translate({@point.written()})"
  >
    <circle r="4"/>
    <circle class="dot" r="1.6"/>
    <text class="beside" x={@outward * 6.5} y="2.3">{landing.name}</text>
    <text
      class="above"
      x={@outward * min(@room - 3.0, 45.0)}
      y={if @point.y > 20.0 { -8 } else { 14 }}
    >
      {landing.name}
    </text>
  </g>
}
