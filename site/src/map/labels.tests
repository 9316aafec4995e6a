type NameLength = Int where 1 <= it <= 42
type WindowWidth = Int where 320 <= it <= 1920
type Offset = Int where 0 <= it <= 6

test "no landing's name covers another, wherever they crowd together" (
  corner: Square,
  places: [(Offset, Offset, NameLength); 4],
  window_width: WindowWidth,
) {
  landings = places.map(((x, y, length)) => Landing {
    name: "W".repeat(length),
    square: Square { x: min(corner.x + x, grid.columns - 1), y: min(corner.y + y, grid.rows - 1) },
  })

  // A "W" is as wide as the letters are high.
  sites = landing_sites(landings, size_for(window_width))
  boxes = List.filled_by(4, i => sites[i].bounds(sites[i].size * F64(landings[i].name.size)))
  for i, box in boxes { expect not boxes[..i].any(other => other.overlaps(box)) }
}
