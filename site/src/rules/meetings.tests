import ./fixtures { at, hazard }

// These are crowded into a corner of the sea, so that they often meet.
type Near = Int where 0 <= it <= 5
data Speck { is_fault: Bool, squares: [(Near, Near); 2], exposure: Exposure }

fn Speck.touches(self, other: Speck) -> Bool {
  @is_fault == other.is_fault
    and @squares.any(a => other.squares.any(b => (a.0 - b.0).abs() <= 1 and (a.1 - b.1).abs() <= 1))
}

fn meet(specks: [Speck], from: Speck, to: Speck) -> Bool {
  var reached: List<Speck> = [from]
  for _ in specks {
    reached = specks.filter(next => reached.any(it => it.touches(next)))
  }

  reached.has(to)
}

test "each hazard on the main route is listed once with each on the backup that it meets" (
  specks: [Speck; 7],
) {
  hazards = specks.map(it => {
    kind = if it.is_fault { chart.HazardKind.fault } else { chart.HazardKind.landslide }
    hazard("", kind, Set.of(it.squares.map(((x, y)) => at(x, y))))
  })

  meetings = list(hazards, specks.map(it => it.exposure))
  expect meetings.all(it => not it.on_main.is_empty() and not it.on_backup.is_empty())
  for i, a in specks {
    for j, b in specks {
      is_due = a.exposure == :main and b.exposure == :backup and meet(specks, a, b)
      expect meetings.count(it => it.on_main.has(i) and it.on_backup.has(j))
        == if is_due { 1 } else { 0 }
    }
  }
}

test "hazards meet at a corner, and not across a square of open water" {
  exposures: List<Exposure> = [:main, :backup]
  found = [at(95, 59), at(95, 58), at(94, 58), at(93, 58)].map(other => {
    list([at(95, 59), other].map(it => hazard("", :fault, Set.of([it]))), exposures).size
  })

  expect found == [1, 1, 1, 0]
}
