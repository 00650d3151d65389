// Among the callers, the people in the book and the regulars, one name means one passenger.
import ./cash { Cash }
import ./day { Day }
import ./game { Game, is_bright }
import ./passengers { Timing, next_strangers_name, passengers_with, roll_in }
import ./players { press_to_fill_book }
import ./routes { Route }
import ./till { Order }
import ./traffic { Traffic }

test "with Bright in the book, a later caller makes the same call under another name" {
  var game = Game.new(1)
  bright = game.serve(1, _ => true).order
  expect bright.name == "Bright" and bright.bags == 1 and bright.payment.value() == 5

  edit today = game.app.day
  seat = Seat { route: :kaneshie, window: 1 }
  while today.traffic.light_number < 4 or today.call_at(seat) is none { today.tick() }
  later = today.call_at(seat)?.order else panic("nobody is calling")
  expect today.traffic.light_number == 4 and today.traffic.light == :red(288)
  expect later.bags == 2 and later.payment.value() == 10
  expect later.name != "Bright"

  while not today.is_over() { today.tick() }
  expect game.screen().contains("Unfinished  1 exchange:")
  expect game.screen().contains("Bright owes you ₵3 · Lapaz bus, back tomorrow · ₵2 set aside")
}

test "the only Musah who calls is the one in the book, whenever his bus is back" {
  var game = Game.new(2)
  musah = game.serve(1, _ => true)
  expect musah.order.name == "Musah" and musah.order.bags == 1 and musah.order.payment.value() == 10
  expect musah.seat.route == :madina

  edit today = game.app.day
  var lights_called_at = Set<Int>()
  while not today.is_over() {
    for call in today.calls() {
      expect (call.order.name == "Musah") == (call.seat == musah.seat)
      if call.seat == musah.seat { lights_called_at.add(today.traffic.light_number) }
    }

    today.tick()
  }

  expect lights_called_at == Set.of([1, 3, 5])
}

fn names_by_seat(today: Day) -> Map<Seat, Text> {
  var names = Map.of(today.calls(), call => (call.seat, call.order.name))
  for seat, tab in today.till.tabs {
    expect names.get_or_insert(seat, tab.order.name) == tab.order.name
  }

  names
}

// Plays a day in which she passes up bags only until this light, and returns the report's names.
fn names_in_report(day_number: Int, last_light: Int) -> List<Text> {
  var game = Game.new(day_number), before = Map<Seat, Text>()
  edit today = game.app.day
  while not today.is_over() {
    if today.traffic.light_number <= last_light {
      press_to_fill_book(edit today, stop_before: :bill)
    }

    today.tick()
    names = names_by_seat(today)
    expect Set.of(names.values()).size == names.size
    expect names.all((seat, name) => not before.has(seat) or before[seat] == name)
    before = names
  }

  game.session.resize((80, 60))  // The whole book fits.
  game.screen().lines().filter_map(line => {
    (name, rest) = line.cut_text(" owes you ")
    if rest is none { none } else { Text(name.trim()) }
  })
}

type LightNumber = Int where 1 <= it <= 6

test "no name is shared or changed, however the book fills" (day_number: Int, last: LightNumber) {
  names = names_in_report(day_number, last)
  expect names.size > 0 and Set.of(names).size == names.size
}

test "with a bag passed to every caller, the report lists every seat's name once" {
  names = names_in_report(each(1..=4), 6)
  expect names.size == 28 and Set.of(names).size == 28
}

test "once Bright is won over, no stranger has that name for the rest of the day" {
  var game = Game.with_bright(3)
  expect game.lights_with(is_bright).is_empty()
}

const seats = Route.all.flat_map(route => route.seats())

const visits = [1, 2, 3, 4, 5, 6].flat_map(light_number => {
  seats.filter(seat => seat.route.stops_at(light_number)).map(seat => Visit { seat, light_number })
})

test "there are more names than seats and regulars, and each fits in a bubble" {
  all_names = usual_names + spare_names
  expect Set.of(all_names).size == all_names.size and all_names.size > seats.size + visits.size
  expect all_names.all(name => name.char_count() <= 7)
}

fn order_of(name: Str) -> Order { Order { name, bags: 1, payment: Cash.of([:five]) } }

test "a name is skipped for just as long as its owner is calling or in the book" {
  seat = seats[0]
  (passenger, has_tab, is_skipped) = each(
    (Passenger.calling(order_of("Ama"), 0), false, true),
    (Passenger.served(:late), true, true),
    (Passenger.served(:late), false, false),
    (Passenger.given_up, false, false),
  )

  passengers = passengers_with(Map.of_pairs([(seat, passenger)]))
  var till = Till.new(Cash {})
  if has_tab { till.pass_bag(seat, order_of("Ama")) }
  expect next_strangers_name(passengers, till) == if is_skipped { "Kofi" } else { "Ama" }
}

test "a name is found when every other seat is in the book, under the names that are next in turn" {
  turn = each(0..usual_names.size)
  var names = Names { turn }, till = Till.new(Cash {})
  for at, seat in seats[1..] {
    till.pass_bag(seat, order_of(usual_names[(turn + at) % usual_names.size]))
  }

  expect names.next_free(Map(), Regulars.new(), till)
    == usual_names[(turn + seats.size - 1) % usual_names.size]
}

test "the name of someone who's won over is skipped, and any other customer's is free again" {
  timing = each(Timing.all)
  by_seat = Map.of_pairs([(visits[0].seat, Passenger.served(timing))])
  var passengers = passengers_with(by_seat)
  passengers.see_off(visits[0], order_of("Ama"))
  expect next_strangers_name(passengers, Till.new(Cash {}))
    == if timing == :late { "Ama" } else { "Kofi" }
}

test "a name is found for every visit of the day, with every seat in the book as well" {
  var names = Names { turn: each(0, 47) }, regulars = Regulars.new(), till = Till.new(Cash {})
  var given = List<Text>()
  for seat in seats {
    given.push(names.next_free(Map(), regulars, till))
    till.pass_bag(seat, order_of(given[given.size - 1]))
  }

  for visit in visits {
    given.push(names.next_free(Map(), regulars, till))
    regulars.win_over(visit, order_of(given[given.size - 1]))
  }

  expect Set.of(given).size == 28 + 84 and Set.of(given[..48]) == Set.of(usual_names)
}

test "a regular's name is skipped while they're expected or calling, and is free if they're lost" {
  visit = Visit { ..visits[0], light_number: each(1, 3, 5) }
  var yesterday = Regulars.new()
  yesterday.win_over(visit, order_of("Ama"))
  var passengers = passengers_with(regulars: yesterday.next_morning())
  till = Till.new(Cash {})
  (is_held, has_rolled_in) = (each(false, true), each(false, true))
  if is_held { passengers.serve(visit.seat) }
  if has_rolled_in { roll_in(edit passengers, visit, till) }
  is_lost = is_held and has_rolled_in and visit.light_number == 5
  expect next_strangers_name(passengers, till) == if is_lost { "Ama" } else { "Kofi" }
}

// The calls of a first red, and the ticks at which they began, while every seat of the other buses
// is in the book under one of these names.
fn first_calls(seed: Int, names_in_book: [Text]) -> List<(Int, Seat, Order)> {
  var rng = random.new(seed), till = Till.new(Cash {}), calls = List<(Int, Seat, Order)>()
  var traffic = Traffic.new(edit rng), passengers = passengers_with()
  for turn, seat in seats.filter(seat => not seat.route.stops_at(1)) {
    till.pass_bag(seat, order_of(names_in_book[turn]))
  }

  while traffic.light is :red(ticks_left) {
    traffic.tick(edit rng)
    passengers.tick(traffic, till, none, edit rng)
    for seat, passenger in passengers.by_seat {
      if passenger is :calling(order, 0) { calls.push((ticks_left, seat, order)) }
    }
  }

  calls
}

test "skipping names changes nothing else about the calls" (seed: Int) {
  usual = first_calls(seed, usual_names.reversed())
  skipping = first_calls(seed, usual_names)
  expect usual.size > 0 and skipping.size == usual.size
  for at, call in skipping {
    (tick, seat, order) = usual[at]
    expect call.2.name != order.name and call == (tick, seat, Order { ..order, name: call.2.name })
  }
}
