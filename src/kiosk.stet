// How the kiosk counts out the money that she brings it.
import ./cash { Cash, Piece }

const small_money = Cash { counts: [8, 8, 2, 0, 0, 0] }

// First comes the small money, then tens, and then what's left in the fewest pieces. An amount that
// doesn't cover the small money gets as much of it as it can, starting with the coins.
pub fn count_out(amount: Size) -> Cash {
  var counted = Cash {}
  for piece in [Piece.one, :two, :five] {
    counted.counts[Int(piece)] =
      min(small_money.count(piece), (amount - counted.value()) / piece.value)
  }

  for piece in [Piece.ten, :five, :two, :one] {
    counted.counts[Int(piece)] += (amount - counted.value()) / piece.value
  }

  counted
}
