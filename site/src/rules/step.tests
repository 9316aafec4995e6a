fn at(x: Int, y: Int) -> Square { Square { x, y } }

test "there are sixteen headings" {
  expect grid.every_square().count(square => is_step(at(9, 9), square)) == 16
}

test "a diagonal step touches the squares at its corner, but has no length in them" {
  expect touched(at(3, 3), at(4, 4)) == [at(3, 3), at(4, 3), at(3, 4), at(4, 4)]
  expect pieces(at(3, 3), at(4, 4)).map(piece => piece.length) == [36, 35]
  expect pieces(at(4, 4), at(3, 3)).map(piece => piece.length) == [35, 36]
}

test "a knight's step runs through four squares equally" {
  crossed = [at(5, 5), at(4, 5), at(4, 6), at(3, 6)]
  expect touched(at(5, 5), at(3, 6)) == crossed
  expect pieces(at(5, 5), at(3, 6)) == crossed.map(square => Piece { square, length: 28 })
}
