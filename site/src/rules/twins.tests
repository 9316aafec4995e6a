import ./fixtures { block, hazard, strait }

type Name = north | south | shouted
data Drawn { name: Name, is_fault: Bool, row: grid.Row }

table spelling(name: Name) -> Str {
  :north   => "North"
  :south   => "South"
  :shouted => "NORTH "
}

fn Drawn.painted(self) -> Hazard {
  hazard(spelling(@name), if @is_fault { :fault } else { :landslide }, block(20, @row, 21, @row))
}

test "joining leaves the earliest of each kind and name, in order, with the squares of all" (
  drawn: [Drawn; 6],
) {
  var expected = List<Hazard>()
  for i, one in drawn {
    is_alike =
      drawn.map(it => it.is_fault == one.is_fault and (it.name == :south) == (one.name == :south))
    if is_alike[..i].has(true) { continue }
    var whole = one.painted()
    for j, other in drawn {
      if is_alike[j] { whole.area.add_all(other.painted().area) }
    }

    expected.push(whole)
  }

  expect join(Chart { ..strait(), hazards: drawn.map(it => it.painted()) }).hazards == expected
}
