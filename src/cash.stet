// Coins and bills, in whole cedis.

// From the smallest to the largest.
pub table Piece | value: Size | is_coin: Bool {
  one           | 1           | true
  two           | 2           | true
  five          | 5           | false
  ten           | 10          | false
  twenty        | 20          | false
  fifty         | 50          | false
}

pub const kinds = 6

// A handful of money: how many there are of each piece, in the order of `Piece.all`.
pub data Cash { counts: [Size; kinds] = [0; kinds] }

pub fn Cash.of(pieces: [Piece]) -> Cash {
  var cash = Cash {}
  for piece in pieces { cash.counts[Int(piece)] += 1 }
  cash
}

pub fn Cash.count(self, piece: Piece) -> Size { @counts[Int(piece)] }

pub fn Cash.value(self) -> Int {
  // Every claim about money relies on this, so it's tied to the pieces that the player sees.
  claim result == Piece.all.sum(piece => piece.value * @count(piece))

  [ones, twos, fives, tens, twenties, fifties] = @counts
  ones + 2 * twos + 5 * fives + 10 * tens + 20 * twenties + 50 * fifties
}

// The number of pieces.
pub fn Cash.size(self) -> Int {
  claim result == Piece.all.sum(piece => @count(piece))

  [ones, twos, fives, tens, twenties, fifties] = @counts
  ones + twos + fives + tens + twenties + fifties
}

// Whether every piece of `part` is here.
pub fn Cash.holds(self, part: Cash) -> Bool {
  claim result == every kind in 0..kinds { part.counts[kind] <= @counts[kind] }

  Piece.all.all(piece => part.count(piece) <= @count(piece))
}

pub fn Cash.plus(self, more: Cash) -> Cash {
  claim every kind in 0..kinds { result.counts[kind] == @counts[kind] + more.counts[kind] }

  var total = Cash {}
  for kind in 0..kinds { total.counts[kind] = @counts[kind] + more.counts[kind] }
  total
}

pub fn Cash.minus(self, part: Cash) -> Cash {
  proved require @holds(part)
  claim every kind in 0..kinds { result.counts[kind] == @counts[kind] - part.counts[kind] }

  var rest = Cash {}
  for kind in 0..kinds { rest.counts[kind] = @counts[kind] - part.counts[kind] }
  rest
}

// Lists the pieces as they're counted out, with the largest first.
pub fn Cash.pieces(self) -> List<Piece> {
  Piece.all.reversed().flat_map(piece => List.filled(@count(piece), piece))
}

// Writes a coin as (2) and a bill as [20].
pub fn Piece.text(self) -> Text {
  if @is_coin { "({@value})" } else { "[{@value}]" }
}

pub fn Cash.text(self) -> Text { @pieces().map(piece => piece.text()).join("") }
