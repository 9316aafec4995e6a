// Protected areas and hazards, drawn over the seabed.
import icons { Icon }
import ../geometry { center }
import ../rules/chart { Hazard, HazardKind }
import ../rules/grid { Square }
import ./outline

pub view KindIcon(kind: HazardKind) {
  match kind {
    :anchorage => <Icon name={icons.anchor}/>
    :trawling => <Icon name={icons.fish}/>
    :landslide => <Icon name={icons.mountain}/>
    :fault => <Icon name={icons.activity}/>
  }
}

pub view ProtectedAreas(area: Set<Square>) {
  live edge = outline.around(area)

  <defs>
    <pattern
      id="hatch"
      width="3.5"
      height="3.5"
      patternUnits="userSpaceOnUse"
      patternTransform="rotate(45)"
    >
      <rect class="hatch" width="0.9" height="3.5"/>
    </pattern>
  </defs>
  <path class="protected" d={@edge}/>
  <path d={@edge} fill="url(#hatch)"/>
}

pub view HazardZone(hazard: Hazard, is_shared: Bool) {
  <path
    class="hazard kind-{hazard.kind.name}"
    class.shared={is_shared}
    d={outline.around(hazard.area)}
  />
}

pub view HazardLabel(hazard: Hazard, site: Square) {
  <g class="label kind-{hazard.kind.name}" transform="translate({center(site).written()})">
    <g transform="translate(-3.6 -7.5) scale(0.3)"><KindIcon kind={hazard.kind}/></g>
    <text dy="1em">{hazard.name}</text>
  </g>
}

// An area's squares, from the nearest to its center of mass to the furthest.
pub fn from_middle(area: Set<Square>) -> List<Square> {
  var squares = List<Square>()
  for square in area { squares.push(square) }
  count = max(squares.size, 1)
  mean = Square { x: squares.sum(it => Int(it.x)) / count, y: squares.sum(it => Int(it.y)) / count }
  squares.sorted_by(square => square.distance_squared(mean))
}
