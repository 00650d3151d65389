import ./units { cell }

// The game on a terminal that isn't there.
type Game { app: App, session: ui.Session }

fn Game.new() -> Game {
  var game = Game { app: App.new(1), session: ui.Session.new((80, 24)) }
  _ = game.screen()
  game
}

fn Game.screen(edit self) -> Text {
  @session.render((edit provider) => with ui.View = edit provider { show(edit @app) }).text()
}

fn Game.wait(edit self, ticks: Int) {
  for _ in 0..ticks {
    @session.advance(tick_time)
    _ = @screen()
  }
}

test "the screen shows the light and the pouch" {
  var game = Game.new()
  expect game.screen().contains("Light 1 of 6   RED 40s")
  expect game.screen().contains("Pouch  (1)×4    (2)×5    [5]×2    [10]×1   [20]×0   [50]×0")
}

test "buses roll in as the light counts down" {
  var game = Game.new()
  sign = game.app.day.traffic.buses[0].route.sign.upper_ascii()
  expect not game.screen().contains(sign)
  game.wait(5 * second)
  expect game.screen().contains(sign) and game.screen().contains("RED 35s")
}

test "passengers call from their windows" {
  var game = Game.new()
  while not game.app.day.calls().any(call => call.position > 140 * cell) { game.wait(1) }
  order = game.app.day.calls()[0].order
  expect game.screen().contains(order.name)
  expect game.screen().contains("has ₵{order.payment.value()}") and game.screen().contains(`\o/`)
}
