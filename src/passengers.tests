import ./till { bag_price }

test "every offer covers its cost, and has no piece that isn't needed" {
  for (bags, payment, _) in offers {
    spare = Cash.of(payment).value() - bags * bag_price
    expect spare >= 0 and payment.all(piece => piece.value > spare)
  }
}

test "a window calls once at a light, and gives up after sixteen seconds" {
  var rng = random.new(each(0..5))
  var traffic = Traffic.new(edit rng), passengers = Passengers.new(edit rng)
  var ticks_called = Map<Seat, Int>()
  while traffic.light is :red(_) {
    traffic.tick(edit rng)
    passengers.tick(traffic, Till.new(Cash {}), none, edit rng)
    for seat, passenger in passengers.by_seat {
      if passenger is :calling(_, _) { ticks_called.increment(seat) }
    }
  }

  expect ticks_called.size >= 8
  for seat, ticks in ticks_called {
    expect ticks <= 16 * second
    if passengers.at(seat) == :given_up { expect ticks == 16 * second }
  }

  while traffic.light is :green {
    traffic.tick(edit rng)
    passengers.tick(traffic, Till.new(Cash {}), none, edit rng)
  }

  expect passengers.by_seat.is_empty()
}
