import ./cash { Cash }
import ./routes { Route }

test "a window calls once at a light, and gives up after sixteen seconds" {
  var rng = random.new(each(0..5))
  var traffic = Traffic.new(edit rng), passengers = Passengers.new(edit rng)
  var ticks_called = Map<Seat, Int>()
  while traffic.light is :red(_) {
    traffic.tick(edit rng)
    passengers.tick(traffic, Till.new(Cash {}), none, edit rng)
    for seat, passenger in passengers.by_seat {
      if passenger is :calling(_, _) { ticks_called.increment(seat) }
    }
  }

  expect ticks_called.size >= 8
  for seat, ticks in ticks_called {
    expect ticks <= 16 * second
    if passengers.at(seat) == :given_up { expect ticks == 16 * second }
  }

  while traffic.light is :green {
    traffic.tick(edit rng)
    passengers.tick(traffic, Till.new(Cash {}), none, edit rng)
  }

  expect passengers.by_seat.is_empty()
}

const seats = Route.all.flat_map(route => route.seats())

const visits = [1, 2, 3, 4, 5, 6].flat_map(light_number => {
  seats.filter(seat => seat.route.stops_at(light_number)).map(seat => Visit { seat, light_number })
})

test "there are more names than seats and regulars, and each fits in a bubble" {
  all_names = names + spare_names
  expect Set.of(all_names).size == all_names.size and all_names.size > seats.size + visits.size
  expect all_names.all(name => name.char_count() <= 7)
}

fn order_of(name: Str) -> Order { Order { name, bags: 1, payment: Cash.of([:five]) } }

test "a name is skipped for just as long as its owner is calling or in the book" {
  seat = seats[0]
  (passenger, has_tab, is_skipped) = each(
    (Passenger.calling(order_of("Ama"), 0), false, true),
    (Passenger.served(:late), true, true),
    (Passenger.served(:late), false, false),
    (Passenger.given_up, false, false),
  )

  var passengers = Passengers { by_seat: Map.of_pairs([(seat, passenger)]), next_name: 0 }
  var till = Till.new(Cash {})
  if has_tab { till.pass_bag(seat, order_of("Ama")) }
  expect passengers.next_free_name(till) == if is_skipped { "Kofi" } else { "Ama" }
}

test "a name is found when every other seat is in the book, under the names that are next in turn" {
  next_name = each(0..names.size)
  var passengers = Passengers { next_name }, till = Till.new(Cash {})
  for turn, seat in seats[1..] {
    till.pass_bag(seat, order_of(names[(next_name + turn) % names.size]))
  }

  expect passengers.next_free_name(till) == names[(next_name + seats.size - 1) % names.size]
}

test "the name of someone who's won over is skipped, and any other customer's is free again" {
  timing = each(Timing.all)
  by_seat = Map.of_pairs([(visits[0].seat, Passenger.served(timing))])
  var passengers = Passengers { by_seat, next_name: 0 }
  passengers.see_off(visits[0], order_of("Ama"))
  expect passengers.next_free_name(Till.new(Cash {}))
    == if timing == :late { "Ama" } else { "Kofi" }
}

test "a name is found for every visit of the day, with every seat in the book as well" {
  var passengers = Passengers { next_name: each(0, 47) }, till = Till.new(Cash {})
  var given = List<Text>()
  for seat in seats {
    given.push(passengers.next_free_name(till))
    till.pass_bag(seat, order_of(given[given.size - 1]))
  }

  for visit in visits {
    given.push(passengers.next_free_name(till))
    passengers.regulars.win_over(visit, order_of(given[given.size - 1]))
  }

  expect Set.of(given).size == 28 + 84 and Set.of(given[..48]) == Set.of(names)
}

test "a regular's name is skipped while they're expected or calling, and is free if they're lost" {
  visit = Visit { ..visits[0], light_number: each(1, 3, 5) }
  var yesterday = Regulars.new(), rng = random.new(1)
  yesterday.win_over(visit, order_of("Ama"))
  var passengers = Passengers { regulars: yesterday.next_morning(), next_name: 0 }
  till = Till.new(Cash {})
  (is_held, has_rolled_in) = (each(false, true), each(false, true))
  if is_held { passengers.serve(visit.seat) }
  if has_rolled_in { passengers.invite_call(visit, till, edit rng) }
  is_lost = is_held and has_rolled_in and visit.light_number == 5
  expect passengers.next_free_name(till) == if is_lost { "Ama" } else { "Kofi" }
}

// The calls of a first red, and the ticks at which they began, while every seat of the other buses
// is in the book under one of these names.
fn first_calls(seed: Int, names_in_book: [Text]) -> List<(Int, Seat, Order)> {
  var rng = random.new(seed), till = Till.new(Cash {}), calls = List<(Int, Seat, Order)>()
  var traffic = Traffic.new(edit rng), passengers = Passengers { next_name: 0 }
  for turn, seat in seats.filter(seat => not seat.route.stops_at(1)) {
    till.pass_bag(seat, order_of(names_in_book[turn]))
  }

  while traffic.light is :red(ticks_left) {
    traffic.tick(edit rng)
    passengers.tick(traffic, till, none, edit rng)
    for seat, passenger in passengers.by_seat {
      if passenger is :calling(order, 0) { calls.push((ticks_left, seat, order)) }
    }
  }

  calls
}

test "skipping names changes nothing else about the calls" (seed: Int) {
  usual = first_calls(seed, names.reversed())
  skipping = first_calls(seed, names)
  expect usual.size > 0 and skipping.size == usual.size
  for at, call in skipping {
    (tick, seat, order) = usual[at]
    expect call.2.name != order.name and call == (tick, seat, Order { ..order, name: call.2.name })
  }
}
