// The chart's ground, drawn like layers of cut paper, from the deepest up.
import ../geometry { height, width }
import ../rules/chart { Chart }
import ../rules/grid
import ./outline

data Layer { key depth: Int, color: Literal }

const floor_color: Literal = "#081a38"

// The edges at 200 m and 1,500 m are where the kind of cable changes.
const layers: List<Layer> = [
  Layer { depth: 4500, color: "#0a2042" },
  Layer { depth: 3700, color: "#0c274d" },
  Layer { depth: 3000, color: "#0f305a" },
  Layer { depth: 2200, color: "#123a66" },
  Layer { depth: 1500, color: "#174b78" },
  Layer { depth: 1000, color: "#1b5883" },
  Layer { depth: 550, color: "#20668e" },
  Layer { depth: 200, color: "#2c819f" },
  Layer { depth: 120, color: "#3890a8" },
  Layer { depth: 50, color: "#4ca4b4" },
  Layer { depth: 0, color: "#e3d6b4" },
  Layer { depth: -70, color: "#d3c8a0" },
  Layer { depth: -170, color: "#bfbb92" },
]

// Land is kept close to its own squares, so that a cable that passes it isn't drawn over it.
const coast_reach = 0.62

pub view Seabed(sea: Chart) {
  live depths: List<Int> = sea.depths.map(depth => Int(depth))
  live edges = layers.map(
    it => outline.at_most(
      @depths,
      it.depth,
      most_reach: if it.depth == 0 { coast_reach } else { 1.0 },
    )
  )
  live steep = Set.of(grid.every_square().filter(square => sea.is_steep(square)))

  <defs>
    <pattern
      id="scree"
      width="3"
      height="3"
      patternUnits="userSpaceOnUse"
      patternTransform="rotate(30)"
    >
      <circle cx="1.5" cy="1.5" r="0.42" fill="#bfe3ff"/>
    </pattern>
  </defs>
  <rect width={width} height={height} fill={floor_color}/>
  for i, layer in layers {
    <path class="shadow" d={@edges[i]}/>
    <path class="layer" class.coast={layer.depth == 0} d={@edges[i]} fill={layer.color}/>
  }
  <path class="steep" d={outline.around(@steep)} fill="url(#scree)"/>
}

pub view ScaleBar() {
  <g class="scale" transform="translate(10 {height - 9.0})">
    <path d="M0 -2.5V0H50V-2.5"/>
    <text x="25" y="-3">"50 km"</text>
  </g>
}
