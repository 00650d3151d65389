// Who is won over depends on when she began the exchange, and not on when she finished it.
import ./game { Game }

test "change that's held back wins Bright only if the sale began while the heart showed" {
  var game = Game.new(1)
  seat = game.go_to_first_caller().seat
  is_prompt = each(true, false)
  if not is_prompt { game.wait_for_red(24) }
  _ = game.serve(2, call => call.seat == seat)
  if each(false, true) { game.skip_to_tomorrow() } else { game.skip_to_light(3) }
  _ = game.serve(1, call => call.seat == seat)

  (ending, count) = if is_prompt {
    (", and will look for you tomorrow. ♥", "1 customer")
  } else {
    (".", "0 customers")
  }

  expect game.lines().has("Bright has ₵2 in change{ending}")
  game.skip_to_dusk()
  expect game.lines().has("Tomorrow {count} will look for you")
}
