// Seas and routes that are simple enough to work out by hand.
import ./chart { Chart, Depth, Hazard, HazardKind, Landing }
import ./grid { Square }
import ./pair { Pair, Proposal }
import ./route { Route }

pub fn at(x: Int, y: Int) -> Square { Square { x, y } }

// The squares from one corner to another, including both.
pub fn block(left: Int, top: Int, right: Int, bottom: Int) -> Set<Square> {
  Set.of(grid.every_square().filter(it => left <= it.x <= right and top <= it.y <= bottom))
}

pub fn hazard(name: Str, kind: HazardKind, area: Set<Square>) -> Hazard {
  Hazard { name, kind, area }
}

// A flat shelf between two straight coasts, with its landings 375 km apart on row 30.
pub fn strait() -> Chart {
  Chart {
    name: "Test Strait",
    depths: grid.every_square().map(it => if 10 <= it.x <= 85 { 100 } else { -50 }),
    start: Landing { name: "West", square: at(10, 30) },
    finish: Landing { name: "East", square: at(85, 30) },
  }
}

// The same shelf, with two landings at each end, on rows 20 and 40.
pub fn double_strait() -> Chart {
  Chart {
    ..strait(),
    start: Landing { name: "West", square: at(10, 20) },
    second_start: Landing { name: "West 2", square: at(10, 40) },
    finish: Landing { name: "East", square: at(85, 20) },
    second_finish: Landing { name: "East 2", square: at(85, 40) },
  }
}

// Both cables run corner to corner across a narrower shelf, and through one fault.
pub fn slant() -> Chart {
  Chart {
    name: "Test Slant",
    depths: grid.every_square().map(it => if 10 <= it.x <= 49 { 100 } else { -50 }),
    hazards: [hazard("Rift", :fault, block(20, 0, 24, 59))],
    start: Landing { name: "West", square: at(10, 0) },
    second_start: Landing { name: "West 2", square: at(10, 20) },
    finish: Landing { name: "East", square: at(49, 39) },
    second_finish: Landing { name: "East 2", square: at(49, 59) },
  }
}

// A shelf from one column to another, with two landings on each shore. The first are on row 10.
pub fn narrow(left: Int = 40, right: Int = 52, second_row: Int = 40) -> Chart {
  Chart {
    name: "Test Narrow",
    depths: grid.every_square().map(it => if left <= it.x <= right { 100 } else { -50 }),
    start: Landing { name: "West", square: at(left, 10) },
    second_start: Landing { name: "West 2", square: at(left, second_row) },
    finish: Landing { name: "East", square: at(right, 10) },
    second_finish: Landing { name: "East 2", square: at(right, second_row) },
  }
}

// The strait, with all of its water protected but these squares.
pub fn open_only(squares: Set<Square>) -> Chart {
  Chart { ..strait(), protected: block(10, 0, 85, 59).difference(squares) }
}

// The only way across is along row 30.
pub fn corridor() -> Chart { open_only(block(10, 30, 85, 30)) }

// The only two ways across are on rows 26 and 34, with seven squares between them.
pub fn two_corridors() -> Chart {
  open_only(laid(strait(), detour(-4)).touched.union(laid(strait(), detour(4)).touched))
}

// The strait, with land in columns 45 to 50 except from one row to another.
pub fn channel(top: Int, bottom: Int) -> Chart {
  var sea = strait()
  set_depth(edit sea, block(45, 0, 50, top - 1).union(block(45, bottom + 1, 50, 59)), -10)
  sea
}

// The squares of that channel that are within `width` rows of either side.
pub fn channel_sides(top: Int, bottom: Int, width: Int) -> Set<Square> {
  block(45, top, 50, top + width - 1).union(block(45, bottom - width + 1, 50, bottom))
}

// Its channel has room for 30 km, and a pair any wider touches the hazards on both of its sides.
pub fn pinched_strait() -> Chart {
  Chart {
    ..channel(24, 35),
    hazards: [
      hazard("Slide", :landslide, channel_sides(24, 35, 3)),
      hazard("Rift", :fault, channel_sides(24, 35, 1)),
    ],
    approach_km: 60,
  }
}

// Protects every shore of a strait but these.
pub fn close_shores(edit sea: Chart, open: [Square]) {
  for x in [10, 85] { sea.protected.add_all(block(x, 0, x, 59)) }
  for square in open { sea.protected.swap_remove(square) }
}

pub fn set_depth(edit sea: Chart, area: Set<Square>, depth: Depth) {
  for square in area { sea.depths[square.index()] = depth }
}

// A path along a row, from one column to a later one.
pub fn along(y: Int, from: Int, to: Int) -> List<Square> {
  List.filled_by(to - from + 1, i => at(from + i, y))
}

// Goes diagonally out from row 30 by `offset` rows, along that row, and back.
pub fn detour(offset: Int) -> List<Square> {
  (reach, sign) = (offset.abs(), if offset < 0 { -1 } else { 1 })
  List.filled_by(76, i => at(10 + i, 30 + sign * min(reach, min(i, 75 - i))))
}

pub fn laid(sea: Chart, path: [Square]) -> Route {
  route.lay(sea, path) else panic("the path was refused")
}

pub fn judged(sea: Chart, first: [Square], second: [Square]) -> Pair {
  pair.judge(sea, Proposal { first, second }) else panic("the pair was refused")
}

// A rectangle of paint, for tests to generate. It stays clear of the strait's landings.
pub type Paint = land | deep | protected | hazard(HazardKind)
pub type PatchColumn = Int where 12 <= it <= 75
pub type PatchWidth = Int where 0 <= it <= 8

pub data Patch {
  paint: Paint,
  left: PatchColumn,
  width: PatchWidth,
  top: grid.Row,
  bottom: grid.Row,
}

pub fn patched_strait(patches: [Patch]) -> Chart {
  var sea = strait()
  for it in patches {
    area = block(it.left, min(it.top, it.bottom), it.left + it.width, max(it.top, it.bottom))
    match it.paint {
      :land => set_depth(edit sea, area, -10)
      :deep => set_depth(edit sea, area, 3000)
      :protected => for square in area { sea.protected.add(square) }
      :hazard(kind) => sea.hazards.push(hazard("Hazard {sea.hazards.size}", kind, area))
    }
  }

  sea
}
