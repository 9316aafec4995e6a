import ../rules/fixtures { at, block }

fn loops(area: Set<Square>) -> Int { around(area).bytes.count(byte => byte == 'M') }

test "one square is ringed through the middles of its sides" {
  expect around(block(2, 4, 2, 4))
    == "M11.3 21.3Q12.5 20 13.8 21.3Q15 22.5 13.8 23.8Q12.5 25 11.3 23.8Q10 22.5 11.3 21.3Z"
}

test "there's a loop for each piece and each hole" {
  var ring = block(5, 5, 9, 9)
  ring.swap_remove(at(7, 7))
  expect loops(Set()) == 0 and loops(block(0, 0, 95, 59)) == 1 and loops(ring) == 2
  expect loops(Set.of([at(1, 1), at(2, 2)])) == 1 and loops(Set.of([at(1, 1), at(3, 1)])) == 2
}
