// The line under the chart: what's under the pointer, and what the markings mean.
import ../rules/cable
import ../rules/chart { Chart }
import ../rules/grid { Square }
import ../state/board
import ../state/tools
import ../wording

pub view Key() {
  <div class="key">
    if tools.cursor is some(point) {
      <p class="sounding">{sounding(board.sea, point.square())}</p>
    } else {
      <ul>
        <li><span class="mark depths"></span>"Shelf to deep"</li>
        <li><span class="mark steep"></span>"Steep slope"</li>
        <li><span class="mark closed"></span>"Protected"</li>
        <li><span class="mark circle"></span>"Shore approach"</li>
      </ul>
    }
  </div>
}

fn sounding(sea: Chart, square: Square) -> Text {
  if sea.is_land(square) { return "Land · No cable may cross it" }
  depth = "{sea.depth(square).with_commas()} m"
  if sea.protected.has(square) { return "{depth} · Protected · No cable may touch it" }
  ground = cable.ground_at(sea, square)
  needed = ground.cable()
  "{depth} · {wording.ground(ground)} · {wording.cable(needed)} · "
    + "{wording.dollars(needed.dollars_per_km())} a km"
}
