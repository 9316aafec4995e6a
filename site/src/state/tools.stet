// The tool in hand, and where it is on the chart.
import ../geometry { Point, center }
import ../paint/stroke { Paint }
import ../rules/chart { Chart, Depth, HazardKind, Station }
import ./board

pub table Tool | label: Str  | keys: Str | hint: Str {
  pan          | "Pan"       | "v"       | "Drag to move about once you've zoomed in."
  landings     | "Landings"  | "l"       | "Click a shore to move the nearest landing there."
  land         | "Land"      | "1"       | "Raise coasts and islands. No cable may cross them."
  depth        | "Depth"     | "2"       | "Dig or fill to a depth. A small brush leaves steep sides."
  smooth       | "Smooth"    | "3"       | "Ease a steep slope, so that it needs less armor."
  protect      | "Protect"   | "4"       | "Mark a protected area. No cable may touch it."
  anchorage    | "Anchorage" | "5"       | "Paint an anchorage. Begin inside one to make it larger."
  trawling     | "Trawling"  | "6"       | "Paint a trawl ground. Begin inside one to make it larger."
  landslide    | "Landslide" | "7"       | "Paint a landslide across both routes, and watch them part."
  fault        | "Fault"     | "8"       | "Paint a fault. Begin inside one to make it longer."
  erase        | "Erase"     | "e"       | "Rub out hazards and protected areas."
}

pub fn Tool.hazard_kind(self) -> HazardKind? { HazardKind.from_name(@name) }

pub fn Tool.is_brush(self) -> Bool { self is not :pan | :landings }

pub type BrushKm = Int where 10 <= it <= 100

// A press this close to a landing picks it up, whatever the tool.
const grip_km = 5.0

pub var tool = Tool.landslide
pub var brush_km: BrushKm = 20
pub var brush_depth: Depth = 2500
pub var cursor: Point? = none

pub live radius = F64(@brush_km) / 2.0
pub live is_on_landing = @cursor is some(point) and gripped(board.sea, point) is not none

pub fn choose(next: Tool) { @tool = next }

pub fn set_brush_km(km: BrushKm) { @brush_km = km }

pub fn set_brush_depth(depth: Depth) { @brush_depth = depth }

pub fn move_cursor(to: Point?) { @cursor = to }

// What a press at this point would do, if anything.
pub fn paint_at(point: Point) -> Paint? {
  if gripped(board.sea, point) is some(station) { return :landing(station) }
  match @tool {
    :pan => none
    :landings => :landing(nearest_landing(board.sea, point).0)
    :land => :land
    :depth => :depth(@brush_depth)
    :smooth => :smooth
    :protect => :protect
    :erase => :erase
    :anchorage | :trawling | :landslide | :fault => :hazard(try @tool.hazard_kind())
  }
}

// Which landing is nearest a point, and how far away it is.
fn nearest_landing(sea: Chart, point: Point) -> (Station, F64) {
  Station.all
      .filter_map(it => (it, point.distance(center(try sea.square_of(it)))))
      .min_by(((_, km)) => km)
    else panic("each end has a landing")
}

fn gripped(sea: Chart, point: Point) -> Station? {
  (station, km) = nearest_landing(sea, point)
  if km <= grip_km { station } else { none }
}
