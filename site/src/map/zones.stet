// Protected areas and hazards, drawn over the seabed.
import icons { Icon }
import ../geometry { Point }
import ../rules/chart { Hazard, HazardKind }
import ../rules/grid { Square }
import ./outline

pub view KindIcon(kind: HazardKind) {
  match kind {
    :anchorage => <Icon name={icons.anchor}/>
    :trawling => <Icon name={icons.fish}/>
    :landslide => <Icon name={icons.mountain}/>
    :fault => <Icon name={icons.activity}/>
  }
}

pub view ProtectedAreas(area: Set<Square>) {
  live edge = outline.around(area)

  <defs>
    <pattern
      id="hatch"
      width="3.5"
      height="3.5"
      patternUnits="userSpaceOnUse"
      patternTransform="rotate(45)"
    >
      <rect class="hatch" width="0.9" height="3.5"/>
    </pattern>
  </defs>
  <path class="protected" d={@edge}/>
  <path d={@edge} fill="url(#hatch)"/>
}

pub view HazardZone(hazard: Hazard, is_shared: Bool) {
  <path
    class="hazard kind-{hazard.kind.name}"
    class.shared={is_shared}
    d={outline.around(hazard.area)}
  />
}

pub view HazardLabel(hazard: Hazard) {
  if middle(hazard.area) is some(point) {
    <g class="label kind-{hazard.kind.name}" transform="translate({point.written()})">
      <g transform="translate(-3.6 -7.5) scale(0.3)"><KindIcon kind={hazard.kind}/></g>
      <text y="6">{hazard.name}</text>
    </g>
  }
}

// The point of an area that's nearest its center of mass.
pub fn middle(area: Set<Square>) -> Point? {
  var points = List<Point>()
  for square in area { points.push(geometry.center(square)) }
  count = F64(points.size)
  mean = Point { x: points.sum(it => it.x) / count, y: points.sum(it => it.y) / count }
  points.min_by(point => point.distance(mean).round().to_int_clamped())
}
