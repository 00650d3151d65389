import random
import ./day { Call }
import ./game { Game, down_arrow, left_arrow, right_arrow }
import ./look
import ./traffic { road_end, stop_line }
import ./units { cell }

test "the screen shows the light and the pouch" {
  var game = Game.new()
  expect game.screen().contains("Light 1 of 6   RED 40s")

  // This spells out the float, since it checks the spacing too.
  expect game.screen().contains("Pouch  (1)×4    (2)×5    [5]×2    [10]×1   [20]×0   [50]×0")
}

test "buses roll in as the light counts down" {
  var game = Game.new()
  sign = game.app.day.traffic.buses[1].route.sign.upper_ascii()
  expect not game.screen().contains(sign)
  game.wait(5 * second)
  expect game.screen().contains(sign) and game.screen().contains("RED 35s")
}

test "a red lasts forty seconds on the clock, and the countdown shows each of them" {
  var game = Game.new()
  for seconds_left in reverse 1..=40 {
    // A timer fires at most once in a step, so longer steps would hide a clock that runs fast.
    for _ in 0..100 {
      expect game.screen().contains("RED {"{seconds_left}".pad_start(2)}s ")
      game.session.advance(10ms)
    }
  }

  expect game.screen().contains("Light 1 of 6   GREEN!")
}

// On this day, someone soon holds up a fifty, and its change is more than her whole float.
const day_of_a_fifty = 3

fn Game.go_to_marked_caller(edit self) -> Call { @go_to(call => call.order.payment.value() == 50) }

test "an arrow takes her to a caller, whose order is over their window" {
  var game = Game.new()
  order = game.go_to_first_caller().order
  expect game.screen().contains(order.name)
  expect game.screen().contains("has ₵{order.payment.value()}") and game.screen().contains("▲")
}

// Sends her after the first caller in the queue, as the light turns green.
fn Game.follow_first_caller(edit self) {
  while @app.day.traffic.light is :red(_) { @app.day.tick() }
  @press(right_arrow.repeat(@app.day.calls().size))
}

test "when a bus has crossed the junction, one arrow turns her back to the next bus" {
  var game = Game.new(28)  // Two callers on the first bus are still waving as it crosses.
  game.follow_first_caller()
  while game.app.day.calls()[1].position <= stop_line { game.wait(1) }
  turned_at = game.app.day.seller.position
  expect game.app.day.calls()[2].position < turned_at - 3 * cell
  game.press(left_arrow)
  game.wait(1)
  expect game.app.day.seller.position < turned_at
}

test "she isn't pointed to a caller who has left the map" {
  var game = Game.new()
  game.follow_first_caller()
  while game.app.day.calls()[0].position < road_end { game.wait(1) }
  expect game.app.day.calls().size == 1 and not game.screen().contains("calling →")
}

test "the screen follows a sale through its handoffs" {
  var game = Game.new()
  order = game.go_to_first_caller().order
  for step in ["wants", "has {look.bags(order)}", "has paid"] {
    expect game.screen().contains("Sale   {order.name} {step}")
    game.press(" ")
    game.wait(3 * second)
  }

  expect game.screen().contains("{order.name} has ₵2 in change, and will look for you tomorrow.")
  expect game.screen().contains("♥ 1   Takings ₵{order.cost()}")
}

test "exact money needs no change, and the sale ends after two handoffs" {
  var game = Game.new(1)
  game.wait_for_red(25)
  ama = game.go_to(call => call.order.name == "Ama")
  expect ama.seat.route == :madina
  expect game.lines().has("Sale Ama wants 2 bags for ₵6, and holds up [5](1).")
  expect game.lines().has("bag ····· bill ····· no change needed")

  _ = game.serve(2, call => call.seat == ama.seat)
  expect game.lines().has("Ama paid exactly, and will look for you tomorrow. ♥")
  expect game.lines()[0].ends_with("Takings ₵6") and game.pouch() == "(1)×5 (2)×5 [5]×3 [10]×1"
}

test "change can be handed over early in the green, but not once the bus has got going" {
  var game = Game.with_bright(2)
  while game.app.day.traffic.light is :red(_) { game.wait(1) }
  expect game.lines()[0].contains("GREEN! They're pulling away.")

  (ticks, news, entry) = each(
    (2 * second, "Bright has ₵2 in change, and will look for you tomorrow. ♥", "Nothing is owed."),
    (
      7 * second / 2,
      "Too late! The bus got away before the change.",
      "You owe Bright ₵2 · Lapaz bus, back at light 3 · ₵2 set aside",
    ),
  )

  game.wait(ticks)
  game.press(" ")
  game.skip_to_light(2)
  expect game.lines().has(news) and game.lines().has("Book {entry}")
}

test "space doesn't start a marked sale, however often it's pressed" {
  var game = Game.new(day_of_a_fifty)
  order = game.go_to_marked_caller().order
  expect game.screen().contains("✗ can't make ₵{order.change_due()}")
  game.press(" ".repeat(each(1, 3)))
  game.wait(3 * second)
  expect game.screen().contains("No change for {order.name}. Press o to sell anyway, and owe it.")
  expect game.screen().contains("Sale   {order.name} wants")
  expect game.screen().contains("Book   Nothing is owed.") and game.app.day.till.takings == 0
}

test "the offer to sell anyway ends when that caller gives up, or she chooses another" {
  var game = Game.new(day_of_a_fifty)
  call = game.go_to_marked_caller()
  game.press(" ")
  game.wait(1)
  expect game.screen().contains("No change for {call.order.name}. Press o")
  if each(false, true) {
    game.wait(16 * second)
  } else {
    game.press(if game.app.day.calls()[0].seat == call.seat { left_arrow } else { right_arrow })
  }

  expect not game.screen().contains("Sale   {call.order.name} ")
  expect not game.screen().contains("Press o")
}

test "o starts a marked sale, and she then owes the change" {
  var game = Game.new(day_of_a_fifty)
  order = game.go_to_marked_caller().order
  game.press("o")
  game.wait(2 * second)
  expect game.screen().contains("Book   {order.name} owes you ₵{order.cost()} ")
  game.press("  ")
  game.wait(2 * second)
  expect game.screen().contains("Book   You owe {order.name} ₵{order.change_due()} ")
  expect game.screen().contains("No change for {order.name} yet.")
  expect not game.screen().contains("set aside")
}

test "either key starts a sale that isn't marked, and sets its change aside" {
  var game = Game.new()
  order = game.go_to_first_caller().order
  game.press(each(" ", "o"))
  game.wait(2 * second)
  expect game.screen().contains("here now · ₵{order.change_due()} set aside")
}

test "the screen shows the sale in her hands, though she has chosen to go elsewhere" {
  var game = Game.new()
  order = game.go_to_first_caller().order
  while game.app.day.calls().size < 2 { game.wait(1) }
  game.press(" ")
  game.wait(1)
  game.press(if game.app.day.calls()[0].order == order { left_arrow } else { right_arrow })
  expect game.app.day.chosen_call()?.order != order
  expect game.screen().contains("Sale   {order.name} wants")
}

test "the book says who is owed, and when their bus is back" {
  var game = Game.new()
  expect game.screen().contains("Book   Nothing is owed.")
  call = game.go_to_first_caller()
  game.press(" ")
  game.wait(3 * second)
  expect game.screen().contains("Bright owes you ₵3 · Lapaz bus, here now")
  game.press(" ")
  while game.app.day.traffic.bus(call.seat.route) is not none { game.wait(1) }
  expect game.screen().contains("You owe Bright ₵2 · Lapaz bus, back at light 3 · ₵2 set aside")
}

test "change stays set aside for a passenger whose bus has gone for the day" {
  var game = Game.new(each(1, 2, 3))
  while game.app.day.traffic.light_number < 5 { game.app.day.tick() }
  call = game.go_to(call => call.order.bags == 1 and call.order.payment.value() == 5)
  game.press("  ")
  while game.app.day.traffic.light_number < 6 { game.app.day.tick() }

  entry = "You owe {call.order.name} ₵2 · {call.seat.route.sign} bus, back tomorrow"
  while not game.app.day.is_over() {
    expect game.screen().contains("{entry} · ₵2 set aside")
    expect game.screen().contains("Pouch  (1)×4    (2)×4    [5]×3    [10]×1   [20]×0   [50]×0")
    for _ in 0..second { game.app.day.tick() }
  }
}

test "no time passes while the game is paused, or the guide is up" {
  (key, title) = each(("p", "Paused"), ("?", "CHIPS BEFORE THE GREEN"))
  var game = Game.new()
  game.press(key)
  game.wait(3 * second)
  expect game.screen().contains(title) and not game.screen().contains("…")
  game.press(" ")
  expect game.screen().contains("RED 40s")
  game.wait(second)
  expect game.screen().contains("RED 39s")
}

test "a pause counts the unfinished exchanges, and lists them" {
  var game = Game.new(1)
  expect game.lines().has("Sale Use ← and → to jog to someone who's calling.")
  game.press("p")
  keys = "space carry on ↑ ↓ scroll q quit"
  expect game.lines()[1..] == ["Paused. The book has 0 unfinished exchanges.", keys]

  game.press(" ")
  _ = game.serve(1, _ => true)
  game.press("p")
  expect game.lines()[1..] == [
    "Paused. The book has 1 unfinished exchange.",
    "Bright owes you ₵3 · Lapaz bus, here now · ₵2 set aside",
    keys,
  ]
}

test "a terminal that's too small hides a pause, and space doesn't end it" {
  var game = Game.with_bright(1)
  game.press("p")
  (pause, state) = (game.screen(), game.state())
  game.session.resize((79, 24))
  expect game.lines() == ["The game waits until the terminal is 80 by 24. Press q to quit."]
  game.press(" ")
  game.session.resize((80, 24))
  expect game.screen() == pause and game.state() == state
}

test "the game waits for a terminal that's too small" {
  var game = Game.new()
  game.session.resize(each((79, 24), (80, 23), (1, 1), (0, 0)))
  _ = game.screen()
  game.wait(3 * second)
  game.session.resize((80, 24))
  expect game.screen().contains("RED 40s")
}

test "a whole day of random keys can be drawn, on a small terminal or a very wide one" {
  var game = Game.new(), rng = random.new(5)
  game.session.resize(each((80, 24), (260, 60)))
  keys = [right_arrow, left_arrow, " ", " ", "o"]
  while not game.app.day.is_over() {
    game.press_one_of(keys, edit rng)
    for _ in 0..rng.below(30) { game.app.day.tick() }
  }

  expect game.screen().contains("Dusk")
}

test "a book that's too long for the street can be read in full while paused, and at dusk" {
  var game = Game.new()
  game.run_up_debts(6)
  tabs = game.app.day.till.tabs.values()
  expect tabs.size > 20 and game.screen().contains("and {tabs.size - 2} more")

  // The two that fit are people who are on the road now.
  expect game.screen().count("bus, here now") == 2

  if each(false, true) { game.skip_to_dusk() } else { game.press("p") }
  var seen = game.screen()
  for _ in tabs {
    game.press(down_arrow)
    seen += game.screen()
  }

  for tab in tabs.filter(tab => tab.is_paid) {
    expect seen.contains("You owe {tab.order.name} ₵{tab.debt()} ")
  }
}
