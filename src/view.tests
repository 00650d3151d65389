import ./day
import ./look

// The game on a terminal that isn't there.
type Game { app: App, session: ui.Session }

fn Game.new() -> Game {
  var game = Game { app: App.new(1), session: ui.Session.new((80, 24)) }
  _ = game.screen()
  game
}

fn Game.screen(edit self) -> Text {
  @session.render((edit provider) => with ui.View = edit provider { show(edit @app) }).text()
}

fn Game.press(edit self, keys: Str) {
  @session.send_keys(keys)
  _ = @screen()
}

fn Game.wait(edit self, ticks: Int) {
  for _ in 0..ticks {
    @session.advance(tick_time)
    _ = @screen()
  }
}

test "the screen shows the light and the pouch" {
  var game = Game.new()
  expect game.screen().contains("Light 1 of 6   RED 40s")
  expect game.screen().contains("Pouch  (1)×4    (2)×5    [5]×2    [10]×1   [20]×0   [50]×0")
}

test "buses roll in as the light counts down" {
  var game = Game.new()
  sign = game.app.day.traffic.buses[1].route.sign.upper_ascii()
  expect not game.screen().contains(sign)
  game.wait(5 * second)
  expect game.screen().contains(sign) and game.screen().contains("RED 35s")
}

// Waits for a call, and jogs to it.
fn Game.go_to_first_caller(edit self) -> day.Call {
  while @app.day.calls().is_empty() { @wait(1) }
  call = @app.day.calls()[0]
  @press(if call.position > @app.day.seller.position { "\x1b[C" } else { "\x1b[D" })
  while @app.day.chosen_call()?.position != @app.day.seller.position { @wait(1) }
  call
}

test "an arrow takes her to a caller, whose order is over their window" {
  var game = Game.new()
  order = game.go_to_first_caller().order
  expect game.screen().contains(order.name)
  expect game.screen().contains("has ₵{order.payment.value()}") and game.screen().contains("▲")
}

test "the screen follows a sale through its handoffs" {
  var game = Game.new()
  order = game.go_to_first_caller().order
  for step in ["wants", "has {look.bags(order)}", "has paid"] {
    expect game.screen().contains("Sale   {order.name} {step}")
    game.press(" ")
    game.wait(3 * second)
  }

  expect game.screen().contains("{order.name} has ₵2 in change, and will look for you tomorrow.")
  expect game.screen().contains("♥ 1   Takings ₵{order.cost()}")
}

test "the book says who is owed, and when their bus is back" {
  var game = Game.new()
  expect game.screen().contains("Book   Nothing is owed.")
  call = game.go_to_first_caller()
  game.press(" ")
  game.wait(3 * second)
  expect game.screen().contains("Bright owes you ₵3 · Lapaz bus, here now")
  game.press(" ")
  while game.app.day.traffic.bus(call.seat.route) is not none { game.wait(1) }
  expect game.screen().contains("You owe Bright ₵2 · Lapaz bus, back at light 3 · (2) set aside")
}
