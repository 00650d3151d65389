// Compares what the guide says with what happens in a day.
import ./game { Game, all_keys, down_arrow, float, on_each_page }
import ./players { press_to_fill_book }
import ./routes { Route }

// The guide as it's shown, with one space between its words.
fn guide_text() -> Text {
  var game = Game.new()
  game.press("?")
  game.screen().words().list().join(" ")
}

test "the guide says that a customer is won by a sale, and not by standing at their window" {
  var game = Game.new()
  edit today = game.app.day
  while today.calls().is_empty() { today.tick() }
  today.head(if today.calls()[0].position > today.seller.position { :forward } else { :back })
  for _ in 0..7 * second { today.tick() }
  expect today.chosen_call()?.position == today.seller.position

  for _ in 0..second { today.tick() }
  for _ in 0..3 { today.request_handoff(:usual) }
  for _ in 0..5 * second { today.tick() }
  expect today.till.takings > 0 and today.till.tabs.is_empty() and today.hearts() == 0
  expect guide_text().contains("♥ Start while this shows, and finish")
}

test "the guide warns of the lights after which a bus doesn't come back" {
  var today = Game.new().app.day, last_seen = Map<Route, Int>()
  while not today.is_over() {
    for bus in today.traffic.buses { last_seen[bus.route] = today.traffic.light_number }
    today.tick()
  }

  last_lights = Set.of(last_seen.values()).keys().sorted().map(number => "{number}").join(" or ")
  expect guide_text().contains("A bus that leaves light {last_lights} won't be back today.")
}

test "the guide gives the price, the number of lights and the length of a red" {
  expect guide_text().contains("₵3 a bag! The day has 6 red lights of 40 seconds each")
}

test "the guide explains t and ★, and its last lines still fit on the screen" {
  text = guide_text()
  expect text.contains("t At dusk, start tomorrow with the same pouch and book.")
  expect text.contains("★ A regular, who waits until the bus leaves. Sell to keep them.")
  expect text.ends_with("can't change a five. space play q quit") and not text.contains("…")
}

expect guide_text().contains("b At dusk, buy coins. The kiosk breaks your bills for free.")

test "? at dusk opens the guide, where dusk's keys do nothing, and space or ? brings back the report" {
  var game = Game.new(1)
  game.skip_to_dusk()
  report = game.screen()
  game.press("?")
  for key in ["b", "t", "r", "n", " "] {
    expect game.lines().join(" ") == guide_text()
    game.press(key)
  }

  expect game.screen() == report and game.pouch() == float
  expect game.last_line() == "t tomorrow b buy coins n new game r retry ↑ ↓ scroll ? help q quit"

  game.buy_coins()
  with_coins = game.screen()
  game.press("??")
  expect game.screen() == with_coins and game.pouch() == "(1)×8 (2)×8 [5]×2"
}

test "the guide brings a scrolled report back with its book at the top" {
  var game = Game.new(1)
  while not game.app.day.is_over() {
    press_to_fill_book(edit game.app.day, stop_before: :bill)
    game.app.day.tick()
  }

  top = game.screen()
  game.press(down_arrow.repeat(3))
  expect game.screen() != top
  game.press("?")
  game.press(" ")
  expect game.screen() == top
}

test "any page on which a key changes the day offers the guide, and she can come back from it" {
  var game = on_each_page()
  (state, keys) = (game.state(), game.last_line())
  is_played_on = all_keys().any(key => {
    var tried = copy game
    tried.send(key)
    tried.state() != state
  })

  expect keys.contains("? help") == is_played_on and keys.ends_with("q quit")
  if is_played_on {
    game.press("?")
    expect game.lines().join(" ") == guide_text()
    game.press(each(" ", "?"))
    expect game.state() == state and game.last_line() == keys
  }
}
