// Visits to the kiosk, as the player sees them.
import ./cash { Cash }
import ./day { leave_owing, start_till_with }
import ./game { Game, down_arrow, float, is_bright }
import ./routes { Route }
import ./till { Order }

test "b turns the float into small money, a second press changes nothing, and r undoes it" {
  var game = Game.new(1)
  game.skip_to_dusk()
  expect game.pouch() == float
  game.buy_coins()
  expect game.pouch() == "(1)×8 (2)×8 [5]×2"
  expect game.lines().has("You began with ₵34, and now hold ₵34.")

  once = game.screen()
  game.press("b")
  expect game.screen() == once

  game.press("ry")
  expect game.lines()[0].starts_with("Light 1 of 6") and game.app.day_number == 1
  expect game.pouch() == float
}

test "tomorrow begins with the coins that she bought, and r undoes only tonight's visit" {
  var game = Game.with_bright(3)
  game.skip_to_dusk()
  game.buy_coins()
  expect game.pouch() == "(1)×9 (2)×9 [5]×2" and game.lines().has("Takings ₵3 for 1 bag")
  expect game.lines().has("Tomorrow 1 customer will look for you")

  game.press("t")
  expect game.pouch() == "(1)×9 (2)×9 [5]×2"
  order = game.go_to(is_bright).order
  expect order.bags == 2 and order.payment.text() == "[10]" and game.screen().contains("★")
  _ = game.serve(3, is_bright)
  game.skip_to_dusk()
  expect game.pouch() == "(1)×9 (2)×7 [5]×2 [10]×1"
  expect game.lines().has("You began with ₵37, and now hold ₵43.")
  expect game.lines().has("₵9 over 2 days")

  game.buy_coins()
  expect game.pouch() == "(1)×8 (2)×10 [5]×3"
  game.press("ry")
  expect game.lines()[0].starts_with("Light 1 of 6") and game.app.day_number == 2
  expect game.pouch() == "(1)×9 (2)×9 [5]×2"
}

test "a fifty that she breaks at the kiosk pays its own change in the morning" {
  var game = Game.new(3)
  ato = game.go_to(call => call.order.name == "Ato")
  expect ato.seat.route == :circle and ato.order.bags == 3 and ato.order.payment.value() == 50
  game.press("o ")
  game.skip_to_dusk()
  game.buy_coins()
  expect game.pouch() == "(1)×8 (2)×8 [5]×2 [10]×5"
  expect game.lines().has("You owe Ato ₵41 · Circle bus, back tomorrow")

  game.press("t")
  _ = game.go_to(call => call.order == ato.order)
  expect game.app.day.traffic.light_number == 1 and not game.screen().contains("✗")
  expect game.lines().any(line => line.ends_with(" [10][10][10][10](1)"))
  _ = game.serve(1, call => call.order == ato.order)
  game.skip_to_dusk()
  expect game.pouch() == "(1)×7 (2)×8 [5]×2 [10]×1"
  expect game.lines().has("You began with ₵84, and now hold ₵43.")
  expect game.lines().has("Unfinished None. Everyone is square.")
}

test "b does nothing in the guide, at a red, at a green or in a pause" {
  var game = Game.new(1)
  game.skip_to_light(each(1, 6))
  if each(false, true) {
    while game.app.day.traffic.light is :red(_) { game.app.day.tick() }
  }

  page_key = each("", "?", "p")
  game.press(page_key)
  before = game.screen()
  game.press("b")
  expect game.screen() == before

  game.press(page_key)
  expect game.pouch() == float
  game.skip_to_tomorrow()
  expect game.app.day_number == 2 and game.pouch() == float
}

test "change that's set aside stays out of the kiosk, and is there in the morning" {
  // Until Bright pays, the pouch is ₵2 short of the small money.
  (handoffs, held, pouch) = each((1, 34, "(1)×9 (2)×9 [5]×1"), (2, 39, "(1)×9 (2)×9 [5]×2"))
  var game = Game.with_bright(handoffs)
  game.skip_to_dusk()
  game.buy_coins()
  expect game.pouch() == pouch and game.screen().contains("back tomorrow · ₵2 set aside")
  expect game.lines().has("You began with ₵34, and now hold ₵{held}.")

  game.press("t")
  expect game.pouch() == pouch and game.screen().contains("here now · ₵2 set aside")
  _ = game.serve(3 - handoffs, is_bright)
  expect game.app.day.till.tabs.is_empty() and game.app.day.till.held() == 37
}

test "b leaves a long book scrolled as it was" {
  var game = Game.new()
  game.run_up_debts(6)
  game.skip_to_dusk()
  top = game.screen()
  game.press(down_arrow.repeat(3))
  expect game.screen() != top
  game.buy_coins()
}

test "the kiosk counts its own way, even if she came with more coins" {
  var game = Game.new()
  game.skip_to_dusk()
  start_till_with(edit game.app.day, Cash { counts: [24, 26, 7, 1, 0, 0] })
  game.buy_coins()
  expect game.pouch() == "(1)×8 (2)×9 [5]×3 [10]×8" and game.app.day.till.held() == 121
}

// A dusk with no coins, and a debt from a marked sale at each of the 28 windows.
fn owing_everyone() -> Game {
  var game = Game.new()
  game.skip_to_dusk()
  start_till_with(edit game.app.day, Cash { counts: [0, 0, 9, 0, 0, 0] })
  bills = Cash { counts: [0, 0, 4, 10, 12, 2] }.pieces()
  for at, seat in Route.all.flat_map(route => route.seats()) {
    bags = if bills[at] == :ten { 2 } else { 1 }
    order = Order { name: "Ama{at}", bags, payment: Cash.of([bills[at]]) }
    leave_owing(edit game.app.day, seat, order)
  }

  game
}

test "with a debt at every window and no coins, the kiosk lets her pay and sell again" {
  var game = owing_everyone()
  expect game.pouch() == "[5]×13 [10]×10 [20]×12 [50]×2" and game.app.day.till.held() == 505
  book = copy game.app.day.till.tabs
  expect book.size == 28 and book.all((_, tab) => tab.debt() > 0 and tab.set_aside == Cash {})
  game.buy_coins()
  expect game.pouch() == "(1)×9 (2)×8 [5]×2 [10]×47" and game.app.day.till.tabs == book

  game.press("t")
  owed = game.go_to(call => call.order.change_due() == 4)
  expect not game.screen().contains("✗") and game.lines().any(line => line.ends_with(" (2)(2)"))
  _ = game.serve(1, call => call.seat == owed.seat)
  expect game.pouch() == "(1)×9 (2)×6 [5]×2 [10]×47"
  expect game.app.day.traffic.light_number == 1
  expect game.lights_with(call => call.seat == owed.seat and call.handoff == :bag).first() == 3
}
