// The example in README.md. If one of them changes, change the other.
import ./game { Game, right_arrow }
import ./units { second }

test "the first sale goes as the README says, for a quick player or a slow one" {
  delay = each(0, second, 3 * second)
  var game = Game.new(10)
  game.app.page = :opening_guide
  expect game.screen().contains("CHIPS BEFORE THE GREEN")
  game.press(" ")
  expect game.screen().contains("RED 40s")

  while game.app.day.calls().is_empty() { game.wait(1) }
  expect game.screen().contains("RED 36s") and game.screen().contains("Prosper")
  game.wait(delay)
  game.press(right_arrow)
  for line in [
    "Sale   Prosper wants 2 bags for ₵6, and holds up [10].",
    "Sale   Prosper has 2 bags for ₵6. Take the [10].",
    "Sale   Prosper has paid, and is waiting for ₵4 in change.",
  ] {
    expect game.screen().contains(line)
    game.wait(delay)
    game.press(" ")
    game.wait(3 * second)
  }

  screen = game.screen()
  expect screen.contains("♥ 1   Takings ₵6")
  expect screen.contains("Prosper has ₵4 in change, and will look for you tomorrow. ♥")
  expect screen.contains("Pouch  (1)×4    (2)×3    [5]×2    [10]×2   [20]×0   [50]×0")
  game.press("qy")
  expect game.session.has_quit()
}
