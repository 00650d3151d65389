// Among the callers and the people in the book, one name means one passenger.
import ./day { Call, Day }
import ./game { Game }
import ./players { offer_bags }
import ./routes { Seat }

// Passes a bag to the day's first caller, and leaves the bill.
fn Game.pass_first_bag(edit self) -> Call {
  while @app.day.calls().is_empty() { @wait(1) }
  call = @app.day.calls()[0]
  @press(if call.position > @app.day.seller.position { "\x1b[C " } else { "\x1b[D " })
  while @app.day.till.tabs.is_empty() { @wait(1) }
  call
}

test "with Bright in the book, a later caller makes the same call under another name" {
  var game = Game.new(1)
  bright = game.pass_first_bag().order
  expect bright.name == "Bright" and bright.bags == 1 and bright.payment.value() == 5

  edit today = game.app.day
  seat = Seat { route: :kaneshie, window: 1 }
  while today.traffic.light_number < 4 or today.call_at(seat) is none { today.tick() }
  later = today.call_at(seat)?.order else panic("nobody is calling")
  expect today.traffic.light_number == 4 and today.traffic.light == :red(288)
  expect later.bags == 2 and later.payment.value() == 10
  expect later.name != "Bright"

  while not today.is_over() { today.tick() }
  expect game.screen().contains("Unfinished  1 exchange:")
  expect game.screen().contains("Bright owes you ₵3 · Lapaz bus, back tomorrow · ₵2 set aside")
}

test "the only Musah who calls is the one in the book, whenever his bus is back" {
  var game = Game.new(2)
  musah = game.pass_first_bag()
  expect musah.order.name == "Musah" and musah.order.bags == 1 and musah.order.payment.value() == 10
  expect musah.seat.route == :madina

  edit today = game.app.day
  var lights_called_at = Set<Int>()
  while not today.is_over() {
    for call in today.calls() {
      expect (call.order.name == "Musah") == (call.seat == musah.seat)
      if call.seat == musah.seat { lights_called_at.add(today.traffic.light_number) }
    }

    today.tick()
  }

  expect lights_called_at == Set.of([1, 3, 5])
}

fn names_by_seat(today: Day) -> Map<Seat, Text> {
  var names = Map.of(today.calls(), call => (call.seat, call.order.name))
  for seat, tab in today.till.tabs {
    expect names.get_or_insert(seat, tab.order.name) == tab.order.name
  }

  names
}

// Plays a day in which she passes up bags only until this light, and returns the report's names.
fn names_in_report(day_number: Int, last_light: Int) -> List<Text> {
  var game = Game.new(day_number), before = Map<Seat, Text>()
  edit today = game.app.day
  while not today.is_over() {
    if today.traffic.light_number <= last_light { offer_bags(edit today) }
    today.tick()
    names = names_by_seat(today)
    expect Set.of(names.values()).size == names.size
    expect names.all((seat, name) => not before.has(seat) or before[seat] == name)
    before = names
  }

  game.session.resize((80, 60))  // The whole book fits.
  game.screen().lines().filter_map(line => {
    (name, rest) = line.cut_text(" owes you ")
    if rest is none { none } else { Text(name.trim()) }
  })
}

type LightNumber = Int where 1 <= it <= 6

test "no name is shared or changed, however the book fills" (day_number: Int, last: LightNumber) {
  names = names_in_report(day_number, last)
  expect names.size > 0 and Set.of(names).size == names.size
}

test "with a bag passed to every caller, the report lists every seat's name once" {
  names = names_in_report(each(1..=4), 6)
  expect names.size == 28 and Set.of(names).size == 28
}

test "once Bright is won over, no stranger has that name for the rest of the day" {
  var game = Game.with_bright(3)
  expect game.lights_with(call => call.order.name == "Bright").is_empty()
}
