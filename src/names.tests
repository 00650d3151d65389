// Among the callers and the people in the book, one name means one passenger.
import ./day { Call }
import ./game { Game }
import ./routes { Seat }

// Passes a bag to the day's first caller, and leaves the bill.
fn Game.pass_first_bag(edit self) -> Call {
  while @app.day.calls().is_empty() { @wait(1) }
  call = @app.day.calls()[0]
  @press(if call.position > @app.day.seller.position { "\x1b[C " } else { "\x1b[D " })
  while @app.day.till.tabs.is_empty() { @wait(1) }
  call
}

test "with Bright in the book, a later caller makes the same call under another name" {
  var game = Game.new(1)
  bright = game.pass_first_bag().order
  expect bright.name == "Bright" and bright.bags == 1 and bright.payment.value() == 5

  edit today = game.app.day
  seat = Seat { route: :kaneshie, window: 1 }
  while today.traffic.light_number < 4 or today.call_at(seat) is none { today.tick() }
  later = today.call_at(seat)?.order else panic("nobody is calling")
  expect today.traffic.light_number == 4 and today.traffic.light == :red(288)
  expect later.bags == 2 and later.payment.value() == 10
  expect later.name != "Bright"

  while not today.is_over() { today.tick() }
  expect game.screen().contains("Unfinished  1 exchange:")
  expect game.screen().contains("Bright owes you ₵3 · Lapaz bus, gone for the day · ₵2 set aside")
}

test "the only Musah who calls is the one in the book, whenever his bus is back" {
  var game = Game.new(2)
  musah = game.pass_first_bag()
  expect musah.order.name == "Musah" and musah.order.bags == 1 and musah.order.payment.value() == 10
  expect musah.seat.route == :madina

  edit today = game.app.day
  var lights_called_at = Set<Int>()
  while not today.is_over() {
    for call in today.calls() {
      expect (call.order.name == "Musah") == (call.seat == musah.seat)
      if call.seat == musah.seat { lights_called_at.add(today.traffic.light_number) }
    }

    today.tick()
  }

  expect lights_called_at == Set.of([1, 3, 5])
}
