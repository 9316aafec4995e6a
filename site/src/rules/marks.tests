import ./cable { Ground, Terrain }
import ./chart { HazardKind }
import ./fixtures { block, hazard, strait }

// Checks what the search promises, by converting each length as a person would.
fn expect_all_within_a_tenth(sections: [Section]) {
  ups = choose_ups(sections, :nm)
  ends = List.filled_by(sections.size + 1, i => sections[..i].sum(it => it.length))
  shown = List.filled_by(ends.size, i => Unit.nm.round(ends[i], ups[i]))
  expect F64(shown[sections.size]) == (F64(ends[sections.size]) / 1.852).round()

  var drifts = Map<cable.Cable, F64>()
  for i, section in sections {
    drift = F64(shown[i + 1] - shown[i]) - F64(section.length) / 1.852
    expect drift.abs() < 0.9999
    drifts.get_or_insert(section.ground.cable(), 0.0) += drift
  }

  for _, drift in drifts { expect drift.abs() < 0.9999 }
}

type Length = Int where 1 <= it <= 5000

test "no section or cable type is out by a tenth of a mile" (
  parts: List<(Terrain, HazardKind?, Length)>,
) {
  expect_all_within_a_tenth(parts.map(((terrain, kind, length)) => {
    Section { ground: Ground { terrain, hazard: kind }, length }
  }))
}

// With the nearest marks, the faults here would be 2.7 NM short.
test "errors don't pile up on one cable type, even along a diagonal through even stripes" {
  expect_all_within_a_tenth(List.filled_by(200, i => if i % 2 == 0 {
    Section { ground: Ground { terrain: :shelf, hazard: :fault }, length: 71 }
  } else {
    Section { ground: Ground { terrain: :shelf, hazard: none }, length: 142 }
  }))
}

test "the marks are the nearest ones when those will do" {
  var sea = strait()
  sea.hazards = [hazard("Roads", :anchorage, block(60, 30, 61, 30))]
  laid = fixtures.laid(sea, fixtures.along(30, 10, 85))
  expect along(laid, :km) == [0, 2475, 2575, 3750]
  expect along(laid, :nm) == [0, 1336, 1390, 2025]
}
