// The customers who are won over on one day, and come back on the next.
import ./game { Game, float_line, is_bright }
import ./routes { Seat }
import ./till { Order }
import ./units { cell, second }

// The morning of day 2, after a sale to Bright and nobody else.
fn expecting_bright() -> Game {
  var game = Game.with_bright(3)
  game.skip_to_dusk()
  expect game.lines().has("You began with ₵34, and now hold ₵37.")
  expect game.lines().has("Tomorrow 1 customer will look for you")
  game.press("t")
  game
}

fn brights_seat() -> Seat { Game.new(1).go_to_first_caller().seat }

// What's drawn between a caller's bubble and their bus, where a stranger has a heart and a timer.
fn Game.sign_over(edit self, seat: Seat) -> Text {
  @session.resize((260, 24))  // The whole road fits, at a cell to a column.
  window = (@app.day.traffic.position(seat) else panic("that bus is away")) / cell
  row = @screen().lines()[6].pad_end(260).char_list()
  @session.resize((80, 24))
  Text(row[window - 3..window + 4].map(character => "{character}").join("").trim())
}

test "a regular calls with a ★ from when their bus has rolled in until it has left" {
  var game = expecting_bright()
  seat = brights_seat()
  while not game.app.day.traffic.seats_at_curb().has(seat) {
    expect game.app.day.call_at(seat) is none
    game.app.day.tick()
  }

  order = game.app.day.call_at(seat)?.order else panic("nobody is calling")
  expect order.name == "Bright" and order.bags == 2 and game.sign_over(seat) == "★"
  game.wait_for_red(1)
  expect game.sign_over(seat) == "★"
  while game.app.day.traffic.bus(seat.route) is not none {
    expect game.app.day.call_at(seat)?.order == order
    game.app.day.tick()
  }
}

test "a regular who never gets a bag is lost" {
  var game = expecting_bright()
  expect game.lights_with_a_star() == [1]
  lines = game.lines()
  expect lines[0].ends_with(" Day 2") and lines.has("You began with ₵37, and now hold ₵37.")
  expect lines.has("₵3 over 2 days") and lines.has("Tomorrow 0 customers will look for you")
  expect lines.has("Kept 0 of 1 regular")
  game.press("t")
  expect game.lights_with_a_star().is_empty()
}

test "a regular is won over again however late, and wants one bag more" {
  var game = expecting_bright()
  game.wait_for_red(10)
  _ = game.serve(3, is_bright)
  game.skip_to_dusk()
  lines = game.lines()
  expect lines.has("Takings ₵6 for 2 bags") and lines.has("₵9 over 2 days")
  expect lines.has("Kept 1 of 1 regular") and lines.has("Tomorrow 1 customer will look for you")

  game.press("t")
  call = game.go_to(is_bright)
  expect game.app.day.traffic.light_number == 1 and call.seat == brights_seat()
  expect call.order.bags == 3 and game.sign_over(call.seat) == "★"
}

test "a regular never wants more than three bags" {
  var game = Game.new(1)
  first = game.serve(3, call => call.order.bags == 3 and call.order.change_due() <= 1)
  game.skip_to_tomorrow()
  expect game.go_to(call => call.order.name == first.order.name).order.bags == 3
}

test "a regular comes at the light at which the exchange was finished" {
  var game = Game.with_bright(1)
  game.skip_to_dusk()
  expect game.lines().has("Takings ₵0 for 0 bags")
  game.press("t")
  game.skip_to_light(3)
  _ = game.serve(2, is_bright)
  game.skip_to_dusk()
  expect game.lines().has("Takings ₵3 for 1 bag")

  game.press("t")
  var waiting = copy game.app.day
  while waiting.traffic.light_number < 3 {
    expect not waiting.calls().any(is_bright)
    waiting.tick()
  }

  game.skip_to_light(3)
  call = game.go_to(is_bright)
  expect game.app.day.traffic.light_number == 3 and call.seat == brights_seat()
  expect call.order.bags == 2 and game.sign_over(call.seat) == "★"
}

// The morning of day 2, after a sale to Bright, and a bag left unpaid there at this later light.
fn brights_window_held(since_light: Int) -> Game {
  var game = Game.with_bright(3)
  _ = game.serve_at_brights_window(since_light, 1)
  game.skip_to_tomorrow()
  game
}

fn Game.serve_at_brights_window(edit self, light_number: Int, handoffs: Int) -> Order {
  seat = brights_seat()
  @skip_to_light(light_number)
  order = @serve(handoffs, call => call.seat == seat).order
  expect @app.day.traffic.light_number == light_number
  order
}

// What's called for at Bright's window, with a ★, as soon as the bus has rolled in to this light.
fn Game.regular_at(edit self, light_number: Int) -> Order {
  seat = brights_seat()
  @skip_to_light(light_number)
  while not @app.day.traffic.seats_at_curb().has(seat) { @app.day.tick() }
  expect @sign_over(seat) == "★"
  @app.day.call_at(seat)?.order else panic("nobody is calling")
}

test "a regular whose window is held calls at the first stop after she has finished there" {
  (finished_at, called_at) = each((1, 3), (3, 5))
  var game = brights_window_held(each(3, 5))
  var untouched = copy game
  expect untouched.lights_with(is_bright).all(light_number => light_number >= 5)

  _ = game.serve_at_brights_window(finished_at, 2)
  var (stars, names) = (copy game, copy game)
  expect stars.lights_with_a_star() == [called_at]
  expect names.lights_with(is_bright).first() == called_at

  order = game.regular_at(called_at)
  expect order.name == "Bright" and order.bags == 2
  _ = game.serve(3, is_bright)
  expect game.lights_with_a_star().is_empty() and game.lines().has("Kept 1 of 1 regular")

  game.press("t")
  next = game.regular_at(called_at)
  expect next.name == "Bright" and next.bags == 3
}

test "a regular is lost if their window is held at their bus's last stop" {
  var game = brights_window_held(each(3, 5))
  if each(false, true) { _ = game.serve_at_brights_window(5, 2) }
  expect game.lights_with_a_star().is_empty() and game.lines().has("Kept 0 of 1 regular")
}

test "a regular who's put off never takes another's stop" {
  var game = Game.with_bright(3)
  second_name = game.serve_at_brights_window(3, 3).name
  _ = game.serve_at_brights_window(5, 1)
  game.skip_to_tomorrow()

  finished_at = each(1, 3)
  _ = game.serve_at_brights_window(finished_at, 2)
  if finished_at == 1 {
    expect game.regular_at(3).name == second_name
    _ = game.serve_at_brights_window(3, 3)
  }

  expect game.regular_at(5).name == "Bright"
  _ = game.serve(3, is_bright)
  expect game.lights_with_a_star().is_empty()
  expect game.lines().has("Kept {if finished_at == 1 { 2 } else { 1 }} of 2 regulars")
}

test "a regular who's left in the book has no ★ in the morning, and can still be won over" {
  var game = expecting_bright()
  game.wait_for_red(10)
  seat = game.serve(1, is_bright).seat
  expect game.sign_over(seat) == ""
  game.skip_to_dusk()
  expect game.lines().has("Tomorrow 0 customers will look for you")
  expect game.lines().has("Kept 1 of 1 regular")

  game.press("t")
  _ = game.go_to(is_bright)
  expect game.sign_over(seat) == ""
  _ = game.serve(2, is_bright)
  game.skip_to_dusk()
  expect game.lines().has("Tomorrow 1 customer will look for you")
  expect game.lines().has("Kept 0 of 0 regulars")
}

test "a regular who's owed change at dusk is kept that day, and gets their heart when it's paid" {
  var game = expecting_bright()
  expect game.serve(2, is_bright).order.payment.text() == "[10]"
  game.skip_to_dusk()
  expect game.lines().has("Kept 1 of 1 regular") and game.screen().contains("You owe Bright ₵4")
  expect game.lines().has("Tomorrow 0 customers will look for you")

  game.press("t")
  _ = game.serve_at_brights_window(1, 1)
  game.skip_to_dusk()
  expect game.lines().has("Kept 0 of 0 regulars")
  expect game.lines().has("Tomorrow 1 customer will look for you")

  game.press("t")
  order = game.regular_at(1)
  expect order.name == "Bright" and order.bags == 3
}

test "a regular who rides off in the middle of a sale, and finishes it that day, is kept once" {
  handoffs = each(1, 2)
  var game = expecting_bright()
  game.wait_for_red(10)
  expect game.serve(handoffs, is_bright).order.change_due() > 0
  game.skip_to_light(5)
  _ = game.serve(3 - handoffs, is_bright)
  game.skip_to_dusk()
  expect game.lines().has("Kept 1 of 1 regular")
  game.press("t")
  expect game.lights_with_a_star() == [5]
}

test "a stranger who has a lost regular's name isn't counted as kept" {
  var game = expecting_bright()
  game.skip_to_light(2)
  _ = game.serve(3, is_bright)
  game.skip_to_dusk()
  expect game.app.day.till.takings > 0 and game.app.day.till.tabs.is_empty()
  expect game.lines().has("Kept 0 of 1 regular")
}

test "r brings back the morning's regulars, and n has none" {
  var idle = expecting_bright(), game = expecting_bright()
  morning = game.screen()
  game.wait_for_red(10)
  _ = game.serve(3, is_bright)
  game.skip_to_dusk()

  game.press("ry")
  expect game.screen() == morning
  expect game.go_to(is_bright).order.bags == 2
  game.press("t")
  expect game.app.day_number == 2
  game.skip_to_dusk()
  idle.skip_to_dusk()
  expect game.screen() == idle.screen()

  game.press("ry")
  _ = game.serve(3, is_bright)
  game.skip_to_dusk()
  game.press("ny")
  expect game.lines().has(float_line)
  expect game.lines().has("Book Nothing is owed.") and game.lights_with_a_star().is_empty()
}
