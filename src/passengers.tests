import ./cash { Cash }

test "a window calls once at a light, and gives up after sixteen seconds" {
  var rng = random.new(each(0..5))
  var traffic = Traffic.new(edit rng), passengers = Passengers.new(edit rng)
  var ticks_called = Map<Seat, Int>()
  while traffic.light is :red(_) {
    traffic.tick(edit rng)
    passengers.tick(traffic, Till.new(Cash {}), none, edit rng)
    for seat, passenger in passengers.by_seat {
      if passenger is :calling(_, _) { ticks_called.increment(seat) }
    }
  }

  expect ticks_called.size >= 8
  for seat, ticks in ticks_called {
    expect ticks <= 16 * second
    if passengers.at(seat) == :given_up { expect ticks == 16 * second }
  }

  while traffic.light is :green {
    traffic.tick(edit rng)
    passengers.tick(traffic, Till.new(Cash {}), none, edit rng)
  }

  expect passengers.by_seat.is_empty()
}

// The rest are for names.tests, which can't reach this module's private parts.

// The next name in turn is the first one, which is Ama.
pub fn passengers_with(
  by_seat: Map<Seat, Passenger> = Map(),
  regulars: Regulars = Regulars.new(),
) -> Passengers {
  Passengers { by_seat, regulars, names: Names { turn: 0 } }
}

pub fn next_strangers_name(take passengers: Passengers, till: Till) -> Text {
  var rng = random.new(1)
  passengers.draw_strangers_order(till, edit rng).name
}

pub fn roll_in(edit passengers: Passengers, visit: Visit, till: Till) {
  var rng = random.new(1)
  passengers.invite_call(visit, till, edit rng)
}
