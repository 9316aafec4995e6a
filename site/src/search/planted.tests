// Seas that are painted round a known pair, which the search then has to match without being told.
import random { Rng }
import ../rules/chart { Chart, End, HazardKind, Landing }
import ../rules/fixtures { Paint, Patch, at, detour, judged, patched_strait, strait }
import ../rules/grid { Square }
import ../rules/offer
import ../rules/pair { Pair, Proposal }
import ./network { Network }
import ./pairs { seek }
import ./tolls

// Many of these reach an edge of the chart, so that there's often no way round.
fn wall(edit rng: Rng) -> Patch {
  paints = [Paint.land, Paint.deep, Paint.protected] + HazardKind.all.map(it => Paint.hazard(it))
  Patch {
    paint: paints[rng.below(paints.size)],
    left: 12 + rng.below(64),
    width: rng.below(9),
    top: if rng.below(3) == 0 { 0 } else { rng.below(grid.rows) },
    bottom: if rng.below(3) == 0 { grid.rows - 1 } else { rng.below(grid.rows) },
  }
}

// Two hazards that meet below a row, and together reach from edge to edge.
fn barrier(edit rng: Rng, row: Int) -> List<Patch> {
  (left, width) = (30 + rng.below(32), rng.below(4))
  [
    Patch { paint: :hazard(:trawling), left, width, top: 0, bottom: row },
    Patch { paint: :hazard(:landslide), left, width, top: row + 1, bottom: grid.rows - 1 },
  ]
}

// A detour that stays on its own row all the way to the shore, at each end that has two landings.
fn planted_path(offset: Int, doubled: [End]) -> List<Square> {
  detour(offset).map(it => {
    if doubled.has(if it.x < 48 { End.start } else { End.finish }) {
      at(it.x, 30 + offset)
    } else {
      it
    }
  })
}

// The first landing of the first end is on one path, and that of the second end is on the other.
fn with_landings(take sea: Chart, proposal: Proposal, doubled: [End]) -> Chart {
  var moved = sea
  (first, second) = (proposal.first, proposal.second)
  moved.start.square = first[0]
  moved.finish.square = second[75]
  if doubled.has(:start) {
    moved.second_start = Landing { name: "West 2", square: second[0] }
  }

  if doubled.has(:finish) {
    moved.second_finish = Landing { name: "East 2", square: first[75] }
  }

  moved
}

// Cuts a way through the land and the protected areas for both routes, and through most of the
// hazards that they share for one of them.
fn plant(seed: Int, doubled: [End] = []) -> (Chart, Pair) {
  var rng = random.new(seed)
  north = rng.below(32) - 29
  south = max(rng.below(32) - 2, north + 2)
  proposal = Proposal { first: planted_path(north, doubled), second: planted_path(south, doubled) }
  known = judged(with_landings(strait(), proposal, doubled), proposal.first, proposal.second)
  var patches = List<Patch>()
  for _ in 0..10 { patches.push(wall(edit rng)) }
  for _ in 0..=rng.below(3) {
    patches.append(barrier(edit rng, 30 + north + rng.below(south - north)))
  }

  var sea = with_landings(patched_strait(patches), proposal, doubled)
  sea.approach_km = 20 + rng.below(61)
  for laid in [known.main, known.backup] {
    for square in laid.touched {
      sea.protected.swap_remove(square)
      if sea.is_land(square) { sea.depths[square.index()] = 100 }
    }
  }

  for edit hazard in sea.hazards {
    is_shared = pair.touches(hazard, known.main) and pair.touches(hazard, known.backup)
    if not is_shared or rng.below(5) == 0 { continue }
    spared = if rng.below(2) == 0 { known.main } else { known.backup }
    for square in spared.touched { hazard.area.swap_remove(square) }
  }

  (sea, judged(sea, proposal.first, proposal.second))
}

// The seeds are fixed, since the search isn't exhaustive. reach.tests has what holds on every sea.
const seeds = 60

// On these seas, the search finds a wide independent pair only if both routes give way.
const awkward_seeds: List<Int> = [972, 1982, 2650]

fn expect_a_match(sea: Chart, planted: Pair) {
  for offered in offer.judge(sea, seek(sea).proposals) {
    if not planted.keeps(offered.km) { continue }
    found = offered.pair else panic("no pair was found at {offered.km} km")
    expect found.shared_count() <= planted.shared_count()
  }
}

test "at every separation that a planted pair keeps, one is found that shares no more hazards" {
  set_time_limit(120s)
  (sea, planted) = plant(each(List.filled_by(seeds, seed => seed) + awkward_seeds))
  expect_a_match(sea, planted)
}

test "a planted pair is matched with a second landing at either end, or at both" {
  set_time_limit(180s)
  seed = each(0..seeds)
  doubled: List<List<End>> = [[:start], [:finish], [:start, :finish]]
  (sea, planted) = plant(seed, doubled: doubled[seed % 3])
  expect_a_match(sea, planted)
}

// The best price isn't promised, and a planted pair is now and then cheaper than what's found. So
// this holds the search to what it manages today. Lower the figures when it improves.
test "the search does no worse over all the planted seas than it has before" {
  set_time_limit(120s)
  offers = List
    .filled_by(seeds, seed => plant(seed).0)
    .flat_map(sea => offer.judge(sea, seek(sea).proposals))
  found = offers.filter_map(it => it.pair)
  (missing, shared) = (offers.size - found.size, found.sum(it => it.shared_count()))
  price = found.sum(it => it.price())
  expect (missing, shared, price) <= (32, 70, 18_133_004_700)
}

test "many planted pairs are wide and independent, though no route can miss every hazard" {
  set_time_limit(120s)
  hard = List.filled_by(seeds, seed => plant(seed)).count(((sea, planted)) => {
    hazardous =
      Set.of(grid.every_square().filter(square => sea.hazards.any(it => it.area.has(square))))
    planted.keeps(40)
      and planted.is_independent()
      and Network(sea).cheapest(tolls.closing(hazardous)) is none
  })

  expect hard >= seeds / 4
}
