expect Cash {}.value() == 0
expect Cash.of([:two, :twenty, :two, :five]).text() == "[20][5](2)(2)"

test "a handful is worth the sum of its pieces" (pieces: List<Piece>) {
  expect Cash.of(pieces).value() == pieces.sum(piece => piece.value)
}
