// Making change from a pouch that has only so many of each piece.
import ./cash { Cash, Piece, kinds }

// Returns the fewest pieces from the pouch that come to exactly this amount, or none if no pieces
// do.
//
// Taking the largest piece first isn't enough. With a five and three twos, it couldn't make six.
pub fn make_change(pouch: Cash, amount: Size) -> Cash? {
  // The change is exact, and is really in the pouch.
  claim if result is some(change) { change.value() == amount and pouch.holds(change) }

  // If there's any way to make it, one is found, and no way takes fewer pieces.
  claim every other: Cash {
    if pouch.holds(other) and other.value() == amount {
      result is some(change) and change.size() <= other.size()
    }
  }

  fewest_pieces(pouch, amount, kinds)
}

// Does the same with only the `usable` smallest kinds of piece. It tries every number of the
// largest.
fn fewest_pieces(pouch: Cash, amount: Size, usable: Size) -> Cash? {
  require usable <= kinds

  claim if result is some(change) { is_way(change, pouch, amount, usable) }
  claim every other: Cash {
    if pouch.holds(other) and value_below(other, usable) == amount {
      result is some(change) and change.size() <= size_below(other, usable)
    }
  }

  if usable == 0 {
    return if amount == 0 { Cash {} } else { none }
  }

  kind = usable - 1
  value = Piece.all[kind].value
  most = min(pouch.counts[kind], amount / value)
  var best: Cash? = none
  for taken in 0..most + 1 {
    // `best` is a way to make the amount, and none with fewer than `taken` of this piece beats it.
    invariant if best is some(change) { is_way(change, pouch, amount, usable) }
    invariant every other: Cash {
      if pouch.holds(other)
          and value_below(other, usable) == amount
          and other.counts[kind] < taken {
        best is some(change) and change.size() <= size_below(other, usable)
      }
    }

    var way = fewest_pieces(pouch, amount - taken * value, kind) else continue
    way.counts[kind] = taken
    if best is some(found) and found.size() <= way.size() { continue }
    best = way
  }

  best
}

spec fn is_way(change: Cash, pouch: Cash, amount: Int, usable: Int) -> Bool {
  change.value() == amount
    and pouch.holds(change)
    and every kind in 0..kinds { kind < usable or change.counts[kind] == 0 }
}

// Keeps only the `usable` smallest kinds of piece.
spec fn below(money: Cash, usable: Int) -> Cash {
  [ones, twos, fives, tens, twenties, fifties] = money.counts
  Cash {
    counts: [
      if usable > 0 { ones } else { 0 },
      if usable > 1 { twos } else { 0 },
      if usable > 2 { fives } else { 0 },
      if usable > 3 { tens } else { 0 },
      if usable > 4 { twenties } else { 0 },
      if usable > 5 { fifties } else { 0 },
    ],
  }
}

spec fn value_below(money: Cash, usable: Int) -> Int { below(money, usable).value() }
spec fn size_below(money: Cash, usable: Int) -> Int { below(money, usable).size() }
