// Where hazards touch the routes, and what a staged accident does there.
import icons { Icon }
import ../geometry { Point, Sweep, center }
import ../rules/chart { Hazard }
import ../rules/pair { Exposure, Pair }
import ../rules/route { Route }
import ../rules/step
import ../state/drill { Accident }
import ../state/focus { Role }
import ./cables
import ./outline
import ./zones

// A point of the route that's in the hazard or on its edge, about halfway through it.
fn contact(route: Route, hazard: Hazard) -> Point? {
  var points = List<Point>()
  for i in 1..route.path.size {
    (from, to) = (route.path[i - 1], route.path[i])
    if not step.is_step(from, to) { panic("a route is made of steps") }
    line = Sweep { from: center(from), to: center(to), radius: 0.0 }
    for square in step.touched(from, to) {
      if hazard.area.has(square) { points.push(line.nearest(center(square))) }
    }
  }

  points.get(points.size / 2)
}

// A route may touch a hazard only at a corner, which would be easy to miss without this bead.
pub view Contacts(pair: Pair, hazard: Hazard) {
  for role in Role.all {
    if contact(role.route_in(pair), hazard) is some(point) {
      <circle class="contact kind-{hazard.kind.name}" cx={point.x} cy={point.y} r="2"/>
    }
  }
}

pub view Shock(hazard: Hazard) {
  <g class="kind-{hazard.kind.name}">
    <path class="struck" d={outline.around(hazard.area)}/>
    if zones.from_middle(hazard.area).first() is some(middle) {
      for _ in 0..3 {
        <circle class="ripple" cx={center(middle).x} cy={center(middle).y} r="45"/>
      }
    }
  </g>
}

pub view Damage(pair: Pair, accident: Accident) {
  if accident.carrier() is some(role) {
    <polyline class="traffic {role.name}" points={cables.line(role.route_in(pair).path)}/>
  }
  for role in Role.all {
    if contact(role.route_in(pair), accident.hazard) is some(point) {
      <g class="break" transform="translate({point.written()})">
        <circle r="4.6"/>
        <path d="M-2 -2L2 2M-2 2L2 -2"/>
      </g>
    }
  }
}

table outcome(exposure: Exposure) -> Str {
  :neither => "Neither cable is harmed."
  :main    => "The main cable is cut, and the backup takes the traffic."
  :backup  => "The backup is cut, and the main cable carries on."
  :both    => "Both cables are cut. The link goes dark."
}

pub view Bulletin() {
  <div class="bulletins" role="status">
    if drill.accident is some(accident) {
      <div class="bulletin" class.outage={accident.exposure == :both}>
        <p>
          <strong>"{accident.hazard.kind.accident} at {accident.hazard.name}. "</strong>
          {outcome(accident.exposure)}
        </p>
        <button class="ghost icon small" aria-label="End the accident" on.click={drill.end()}>
          <Icon name={icons.x}/>
        </button>
      </div>
    }
  </div>
}
