// Where the chart's words go, so that they keep off the cables and each other.
import ../geometry { Point, center }
import ../rules/chart { Chart, Hazard, Landing }
import ../rules/grid { Square }
import ../rules/pair { Pair }
import ../rules/separation { Gap }
import ./zones

// The most that's beside the chart in a narrow window, in pixels.
const page_margins = 42

// The size of the words, in kilometers. The chart shrinks to fit a phone, and they grow to stay at
// least 10 px on the screen.
pub fn size_for(window_width: Int) -> F64 {
  max(6.0, 10.3 * geometry.width / F64(max(window_width - page_margins, 1)))
}

// A letter is about this wide, as a share of its size.
const letter_width = 0.56

data Bounds { left: F64, top: F64, right: F64, bottom: F64 }

fn line_of(km: F64) -> Int {
  (km / geometry.square_size).floor().to_int_clamped(-1, grid.columns)
}

// How many of its squares are taken, or off the chart. `taken` has a Bool for each square.
fn Bounds.clashes(self, taken: [Bool]) -> Int {
  (first, last) = (line_of(@left), line_of(@right))
  var count = 0
  for y in line_of(@top)..=line_of(@bottom) {
    for x in first..=last {
      is_on_chart = 0 <= x < grid.columns and 0 <= y < grid.rows
      if not is_on_chart or taken[y * grid.columns + x] { count += 1 }
    }
  }

  count
}

fn Bounds.occupy(self, edit taken: List<Bool>) {
  for y in line_of(@top)..=line_of(@bottom) {
    for x in line_of(@left)..=line_of(@right) {
      if Square.of(x, y) is some(square) { taken[square.index()] = true }
    }
  }
}

fn Bounds.nearest(self, point: Point) -> Point {
  Point { x: point.x.clamp(@left, @right), y: point.y.clamp(@top, @bottom) }
}

fn Bounds.overlaps(self, other: Bounds) -> Bool {
  @left < other.right and other.left < @right and @top < other.bottom and other.top < @bottom
}

fn width_of(words: Str, size: F64) -> F64 { letter_width * size * F64(words.char_count()) }

// A name's baseline begins at `anchor`, or ends there.
pub data NameSite { anchor: Point, ends_there: Bool, size: F64 }

// The name goes beside the mark, on the side that faces away from the middle of the sea. If it
// wouldn't fit there, as on a phone, it goes above, against the chart's edge.
fn usual_site(landing: Landing, label_size: F64) -> NameSite {
  (point, size) = (center(landing.square), max(label_size, 6.9))
  is_western = point.x < geometry.width / 2.0
  (outward, room) = (if is_western { -1.0 } else { 1.0 }, min(point.x, geometry.width - point.x))
  if room > 10.0 + width_of(landing.name, size) {
    anchor = Point { x: point.x + outward * 6.5, y: point.y + size / 3.0 }
    return NameSite { anchor, ends_there: is_western, size }
  }

  y = if point.y > 13.0 + size { point.y - 8.0 } else { point.y + 7.0 + size }
  anchor = Point { x: point.x + outward * min(room - 3.0, 45.0), y }
  NameSite { anchor, ends_there: not is_western, size }
}

fn NameSite.bounds(self, width: F64) -> Bounds {
  left = if @ends_there { @anchor.x - width } else { @anchor.x }
  Bounds { left, top: @anchor.y - @size, right: left + width, bottom: @anchor.y + @size / 4.0 }
}

// This allows for a name that's all in the widest letters.
fn NameSite.widest_bounds(self, name: Str) -> Bounds { @bounds(2.0 * width_of(name, @size)) }

pub const mark_radius = 4.0

fn mark_bounds(square: Square) -> Bounds {
  (Point { x, y }, reach) = (center(square), mark_radius)
  Bounds { left: x - reach, top: y - reach, right: x + reach, bottom: y + reach }
}

// A name that would cover an earlier one, or another landing's mark, moves up or down to the clear
// line that's nearest its own mark. Where there's none, it's a mark that gets covered.
fn landing_sites(landings: [Landing], label_size: F64) -> List<NameSite> {
  marks = landings.map(it => mark_bounds(it.square))
  var sites = List<NameSite>(), names = List<Bounds>()
  for i, landing in landings {
    var site = usual_site(landing, label_size)
    usual = site.widest_bounds(landing.name)
    covers_a_mark = marks.any(it => it != marks[i] and it.overlaps(usual))
    if covers_a_mark or names.any(it => it.overlaps(usual)) {
      site = other_lines(site).min_by(line => {
        bounds = line.widest_bounds(landing.name)
        drift = ((bounds.top + bounds.bottom) / 2.0 - center(landing.square).y).abs()
        (names.count(it => it.overlaps(bounds)), marks.count(it => it.overlaps(bounds)), drift)
      }) else site
    }

    names.push(site.widest_bounds(landing.name))
    sites.push(site)
  }

  sites
}

// A name at every height that keeps it on the chart, a kilometer apart.
fn other_lines(site: NameSite) -> List<NameSite> {
  List
    .filled_by(grid.rows * grid.square_km, km => F64(km))
    .filter(y => site.size <= y <= geometry.height - site.size / 4.0)
    .map(y => NameSite { ..site, anchor: Point { x: site.anchor.x, y } })
}

// A hazard's icon is above its site, and its name is below.
fn hazard_bounds(hazard: Hazard, site: Square, size: F64) -> Bounds {
  (point, reach) = (center(site), width_of(hazard.name, size) / 2.0)
  Bounds {
    left: point.x - reach,
    top: point.y - 7.0,
    right: point.x + reach,
    bottom: point.y + size * 1.25,
  }
}

// It's as near the hazard's middle as there's room, or else wherever in it covers the least.
fn hazard_site(hazard: Hazard, size: F64, taken: [Bool]) -> Square? {
  squares = zones.from_middle(hazard.area)
  squares.first_where(it => hazard_bounds(hazard, it, size).clashes(taken) == 0)
    else squares.min_by(it => hazard_bounds(hazard, it, size).clashes(taken))
}

pub fn gap_words(gap: Gap) -> Text { "≥ {gap.whole_km()} km" }

pub fn middle_of(gap: Gap) -> Point { center(gap.main).toward(center(gap.backup), 0.5) }

// This leaves a margin for a cable's own width, and for a font with wider letters.
fn gap_bounds(gap: Gap, site: Point, size: F64) -> Bounds {
  reach = width_of(gap_words(gap), size) / 2.0 + size / 2.0
  Bounds { left: site.x - reach, top: site.y - size, right: site.x + reach, bottom: site.y + size }
}

// It's in the gap if it fits, or else in the nearest clear place, if the routes leave one.
fn gap_site(gap: Gap, size: F64, taken: [Bool]) -> Point? {
  middle = middle_of(gap)
  at_middle = gap_bounds(gap, middle, size)
  if at_middle.clashes(taken) == 0 { return middle }

  // The label is wide, so it can go further sideways than up or down, and still be close.
  grid.every_square()
    .map(square => center(square))
    .sorted_by(site => site.distance(middle) + at_middle.nearest(site).distance(site))
    .first_where(site => gap_bounds(gap, site, size).clashes(taken) == 0)
}

// Where a line from the gap stops, just short of its label.
pub fn pointer_end(gap: Gap, site: Point, size: F64) -> Point {
  gap_bounds(gap, site, size * 0.7).nearest(middle_of(gap))
}

// The line across a pair's narrowest gap, and where its label goes if there's room for one.
pub data GapMark { gap: Gap, label: Point? }

pub data Sites { landings: List<NameSite>, gap: GapMark?, hazards: List<Square?> }

pub fn place(sea: Chart, shown: Pair?, size: F64) -> Sites {
  var taken = List.filled(grid.square_count, false)
  if shown is some(pair) {
    for square in pair.main.touched { taken[square.index()] = true }
    for square in pair.backup.touched { taken[square.index()] = true }
  }

  landings = sea.landings()
  var sites = Sites { landings: landing_sites(landings, size), gap: none, hazards: [] }
  for i, site in sites.landings {
    site.bounds(width_of(landings[i].name, site.size)).occupy(edit taken)
  }

  // The chart marks only an offshore gap.
  if shown is some(pair) and pair.span == :offshore {
    label = gap_site(pair.gap, size, taken)
    if label is some(site) { gap_bounds(pair.gap, site, size).occupy(edit taken) }
    sites.gap = GapMark { gap: pair.gap, label }
  }

  for hazard in sea.hazards {
    site = hazard_site(hazard, size, taken)
    if site is some(square) { hazard_bounds(hazard, square, size).occupy(edit taken) }
    sites.hazards.push(site)
  }

  sites
}
