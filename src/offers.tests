import ./till { bag_price }

test "every offer covers its cost, and has no piece that isn't needed" {
  for offer in all_offers {
    spare = Cash.of(offer.payment).value() - offer.bags * bag_price
    expect spare >= 0 and offer.payment.all(piece => piece.value > spare)
  }
}

test "a regular holds up what any caller might for that many bags, and as often" {
  bags = each(2, 3)
  var rng = random.new(1), drawn = Map<Cash, Int>()
  for _ in 0..10_000 {
    drawn.increment(draw_order_for("Ama", bags, edit rng).payment)
  }

  usual = all_offers.filter(offer => offer.bags == bags)
  expect drawn.size == usual.size
  for offer in usual {
    share = F64(drawn[Cash.of(offer.payment)]) / 10_000.0
    expect (share - offer.weight / usual.sum(other => other.weight)).abs() < 0.02
  }
}
