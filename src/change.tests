fn change_text(pouch: [Piece], amount: Size) -> Text {
  change = make_change(Cash.of(pouch), amount) else return "can't"
  change.text()
}

expect change_text([], 0) == ""
expect change_text([], 1) == "can't"
expect change_text([:ten, :five, :five, :two, :one, :one], 17) == "[10][5](2)"

test "the largest piece is passed over when it leads nowhere" {
  expect change_text([:five, :two, :two, :two], 6) == "(2)(2)(2)"
  expect change_text([:fifty, :twenty, :twenty, :twenty], 60) == "[20][20][20]"
}

test "the largest piece is passed over when it takes more pieces" {
  pouch: List<Piece> = [:fifty, :twenty, :twenty, :twenty, :two, :two, :two, :two, :two]
  expect change_text(pouch, 60) == "[20][20][20]"
}

test "big bills can't stand in for small coins" {
  expect change_text([:fifty, :twenty, :ten, :five, :one], 7) == "can't"
}

type SmallPouch = List<Piece> where it.size <= 9
type Amount = Int where 0 <= it <= 70

test "it agrees with trying every handful" (pouch: SmallPouch, amount: Amount) {
  // Each handful is its value and its number of pieces.
  var handfuls: List<(Int, Int)> = [(0, 0)]
  for piece in pouch {
    handfuls.append(handfuls.map(((value, size)) => (value + piece.value, size + 1)))
  }

  fewest = handfuls.filter(handful => handful.0 == amount).map(handful => handful.1).min()
  expect make_change(Cash.of(pouch), amount).map(change => change.size()) == fewest
}
