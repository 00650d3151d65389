// What carries over from one day to the next, and what starts again.
import ./game { Game, after_bright, float_line }
import ./units { second }

test "t starts the next day at light 1, with the same pouch, and no takings or hearts" {
  var game = Game.with_bright(3)
  expect game.lines()[0].ends_with("♥ 1 Takings ₵3")
  game.skip_to_tomorrow()
  lines = game.lines()
  expect lines[0].starts_with("Light 1 of 6 RED 40s") and lines[0].ends_with("♥ 0 Takings ₵0")
  expect lines.has(after_bright)
}

test "tomorrow's number is one higher, and 0 follows the largest" {
  largest = Int.max_value()
  (today, tomorrow) = each((1, 2), (-1, 0), (largest - 1, largest), (largest, 0))
  var game = Game.new(today)
  game.skip_to_tomorrow()
  game.skip_to_dusk()
  expect game.lines().any(line => " {line}".ends_with(" Day {tomorrow}"))
}

test "t does nothing before dusk" {
  light_number = each(1, 6)
  var game = Game.with_bright(3)
  game.skip_to_light(light_number)
  if each(false, true) {
    while game.app.day.traffic.light is :red(_) { game.app.day.tick() }
  }

  game.press(each("", "p", "?"))
  before = game.screen()
  game.press("t")
  expect game.screen() == before and game.app.day_number == 1
}

test "whoever is in the book calls whenever their bus stops, day after day" {
  (left_at, lights) = each((5, [1, 3, 5]), (6, [2, 4, 6]))
  var game = Game.new(1)
  game.skip_to_light(left_at)
  left = game.serve(each(1, 2), call => call.order.change_due() == 2)
  for _ in 0..2 {
    game.skip_to_tomorrow()
    expect game.lights_with(call => call.seat == left.seat and call.order == left.order) == lights
  }
}

test "a debt that she can't change is still marked the next day" {
  var game = Game.new(3)
  ato = game.go_to(call => call.order.name == "Ato")
  expect ato.seat.route == :circle and ato.order.bags == 3 and ato.order.payment.value() == 50
  game.press("o ")
  game.skip_to_tomorrow()
  expect game.lines().has("Book You owe Ato ₵41 · Circle bus, here now")
  _ = game.go_to(call => call.seat == ato.seat)
  expect game.screen().contains("✗ can't make ₵41")

  morning = copy game.app.day
  expect game.lights_with(call => call.order == ato.order and morning.is_marked(call)) == [1, 3, 5]
  lines = game.lines()
  expect lines.has("You began with ₵84, and now hold ₵84.") and lines.has("₵9 over 2 days")
  expect lines.has("You owe Ato ₵41 · Circle bus, back tomorrow")
}

// The screen a few seconds into a day, once there are buses and callers on it.
fn Game.early_screen(edit self) -> Text {
  @wait(10 * second)
  @screen()
}

test "r plays the very same day, and n plays another" {
  var game = Game.new(123_456)  // No random day has this number.
  first = game.early_screen()
  game.skip_to_dusk()
  key = each("r", "n")
  game.press("{key}y")
  expect game.screen().contains("Light 1 of 6   RED 40s")
  expect (game.app.day_number == 123_456) == (key == "r")
  expect (game.early_screen() == first) == (key == "r")
}

// Makes two sales and begins a third, and returns the screen after each, and then the report.
fn Game.screens_of_a_try(edit self) -> List<Text> {
  var screens: List<Text> = [@screen()]
  for handoffs in [3, 3, 1] {
    _ = @serve(handoffs, call => call.order.change_due() <= 4)
    screens.push(@screen())
  }

  @skip_to_dusk()
  screens + [@screen()]
}

test "r replays the day from its own morning, and leaves nothing of the last try" {
  var game = Game.with_bright(2)
  game.skip_to_tomorrow()
  first_try = game.screens_of_a_try()
  for _ in 0..2 {
    game.press("ry")
    expect game.screens_of_a_try() == first_try
  }
}

test "n starts afresh" {
  var game = Game.with_bright(2)
  game.skip_to_tomorrow()
  game.skip_to_dusk()
  game.press("ny")
  expect game.lines().has(float_line) and game.lines().has("Book Nothing is owed.")
  var fresh = Game.new(game.app.day_number)
  expect game.screens_of_a_try() == fresh.screens_of_a_try()
}

test "a run that begins on day 2 starts afresh, and counts its days from there" {
  var game = Game.new(2)
  expect game.lines().has(float_line) and game.lines().has("Book Nothing is owed.")
  expect game.lights_with_a_star().is_empty()
  first = game.lines()
  expect first[0].ends_with(" Day 2") and first.has("You began with ₵34, and now hold ₵34.")
  expect not first.any(line => line.contains("Kept") or line.contains(" over "))

  game.press("t")
  game.skip_to_dusk()
  next = game.lines()
  expect next[0].ends_with(" Day 3")
  expect next.has("₵0 over 2 days") and next.has("Kept 0 of 0 regulars")
}
