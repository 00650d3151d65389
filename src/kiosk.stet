// How the kiosk counts out the money that she brings it.
import ./cash { Cash, Piece }
import ./change { make_change }

const small_money = Cash { counts: [8, 8, 2, 0, 0, 0] }

// First comes the small money, then tens, and then what's left in the fewest pieces. An amount that
// doesn't cover the small money gets as much of it as it can, starting with the coins.
pub fn count_out(amount: Size) -> Cash {
  claim result.value() == amount
  claim result.count(:twenty) == 0 and result.count(:fifty) == 0

  // The coins come first, however little she brings.
  claim result.count(:one) >= min(amount, 8) and result.count(:two) >= min((amount - 8) / 2, 8)

  // The small money is 18 pieces, and nothing makes what's left after the tens in fewer.
  claim if amount >= 34 {
    tens = (amount - 34) / 10
    result.count(:five) >= 2 and result.count(:ten) == tens and every other: Cash {
      if other.value() == amount - 34 - 10 * tens { result.size() <= 18 + tens + other.size() }
    }
  }

  var counted = Cash {}
  for piece in [Piece.one, :two, :five] {
    counted.counts[Int(piece)] =
      min(small_money.count(piece), (amount - counted.value()) / piece.value)
  }

  for piece in [Piece.ten, :five, :two, :one] {
    counted.counts[Int(piece)] += (amount - counted.value()) / piece.value
  }

  counted
}

// She never comes away with a pouch that has enough for someone's change, but not the right pieces.
pub proof fn can_make_any_change(amount: Size, due: Size) {
  require due <= amount
  claim make_change(count_out(amount), due) is not none

  pouch = count_out(amount)
  tens = min(pouch.count(:ten), due / 10)
  fives = min(pouch.count(:five), (due - 10 * tens) / 5)
  twos = min(pouch.count(:two), (due - 10 * tens - 5 * fives) / 2)
  way = Cash { counts: [due - 10 * tens - 5 * fives - 2 * twos, twos, fives, tens, 0, 0] }
  prove pouch.holds(way) and way.value() == due
}
