// Who is won over depends on when she began the exchange, and not on when she finished it.
// What happens once they come back is in regulars.tests.
import ./cash { Cash }
import ./day { Day, go_to, hand_over, wait }
import ./game { Game, after_bright, is_bright }
import ./routes { Seat }
import ./units { cell, second }

// Has her pass up a bag when its buyer has waited this long, and take the bill.
fn paid_after(ticks: Int) -> (Day, Seat) {
  var day = Day.new(1)
  seat = go_to(edit day, call => call.order.change_due() == 2).seat
  while day.passengers.at(seat) is some(:calling(_, waited)) and waited < ticks - 1 { day.tick() }
  _ = hand_over(edit day)
  _ = hand_over(edit day)
  (day, seat)
}

test "a customer will look for her tomorrow if she began within eight seconds, and finished" {
  (ticks, hearts) = each((8 * second - 1, 1), (8 * second, 0))
  var day = paid_after(ticks).0
  expect day.hearts() == 0
  _ = hand_over(edit day)
  expect day.till.tabs.is_empty() and day.hearts() == hearts
}

test "a customer who pays exactly is won over as she takes their money" {
  var day = Day.new(1)
  call = go_to(edit day, call => call.order.change_due() == 0)
  expect hand_over(edit day) > 0 and day.hearts() == 0
  expect hand_over(edit day) > 0
    and day.hearts() == 1
    and day.news() == :sold(call.order, Cash {}, true)
}

test "a customer who got their bag late, and rode off without paying, isn't won over by paying" {
  var day = Day.new(1)
  seat = go_to(edit day, call => call.order.change_due() == 2).seat
  wait(edit day, 8 * second)
  _ = hand_over(edit day)
  while day.traffic.light_number < 2 { day.tick() }
  _ = go_to(edit day, call => call.seat == seat)
  expect hand_over(edit day) > 0 and hand_over(edit day) > 0
  expect day.till.tabs.is_empty() and day.hearts() == 0
}

test "a caller shows a heart for just the eight seconds in which they can be won over" {
  var game = Game.new()
  while game.app.day.calls().is_empty() { game.wait(1) }
  seat = game.app.day.calls()[0].seat
  game.session.resize((260, 24))  // The whole road fits, at a cell to a column.
  for waited in 0..16 * second {
    window = game.app.day.traffic.position(seat) else panic("the bus left in a red")
    patience_bar = game.screen().lines()[6].char_list()[window / cell - 3..]
    expect (patience_bar[0] == '♥') == (waited < 8 * second)
    game.wait(1)
  }
}

test "a passenger's face shows whether she came quickly, late or not at all" {
  (seconds, presses, face) = each((0, 3, "♥‿♥"), (8, 3, "^‿^"), (16, 0, "-_-"))
  var game = Game.new()
  seat = game.go_to_first_caller().seat
  game.wait(seconds * second)
  game.press(" ".repeat(presses))
  game.wait(5 * second)
  game.session.resize((260, 24))
  window = (game.app.day.traffic.position(seat) else panic("the bus left in a red")) / cell
  expect game.screen().lines()[8].char_list()[window - 1..window + 2] == face.char_list()
}

test "change that's held back wins Bright only if the sale began while the heart showed" {
  var game = Game.new(1)
  seat = game.go_to_first_caller().seat
  is_prompt = each(true, false)
  if not is_prompt { game.wait_for_red(24) }
  _ = game.serve(2, call => call.seat == seat)
  if each(false, true) { game.skip_to_tomorrow() } else { game.skip_to_light(3) }
  _ = game.serve(1, call => call.seat == seat)

  (ending, count) = if is_prompt {
    (", and will look for you tomorrow. ♥", "1 customer")
  } else {
    (".", "0 customers")
  }

  expect game.lines().has("Bright has ₵2 in change{ending}")
  game.skip_to_dusk()
  expect game.lines().has("Tomorrow {count} will look for you")
}

test "a customer who was served in time is still won over if their change waits until morning" {
  var game = Game.with_bright(2)
  game.skip_to_dusk()
  expect game.lines().has("You began with ₵34, and now hold ₵39.")
  expect game.lines().has("You owe Bright ₵2 · Lapaz bus, back tomorrow · ₵2 set aside")

  game.press("t")
  expect game.lines().has(after_bright)
  expect game.go_to(is_bright).handoff == :change
  expect game.app.day.traffic.light_number == 1 and not game.screen().contains("★")
  _ = game.serve(1, is_bright)

  game.skip_to_dusk()
  lines = game.lines()
  expect lines.has("Takings ₵0 for 0 bags") and lines.has("Tomorrow 1 customer will look for you")
  expect lines.has("You began with ₵39, and now hold ₵37.") and lines.has("₵3 over 2 days")
  expect lines.has("Kept 0 of 0 regulars") and lines.has("Unfinished None. Everyone is square.")
}

test "an unpaid bag counts on the day that it's paid for, and wins its buyer only if it was prompt" {
  (seconds, hearts) = each((0, 1), (8, 0))
  var game = Game.new(1)
  seat = game.go_to_first_caller().seat
  game.wait(seconds * second)
  _ = game.serve(1, call => call.seat == seat)
  game.skip_to_dusk()
  expect game.lines().has("Takings ₵0 for 0 bags")

  game.press("t")
  _ = game.serve(2, call => call.seat == seat)
  expect game.lines()[0].ends_with("♥ {hearts} Takings ₵3")
}
