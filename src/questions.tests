// The keys that throw play away ask first.
import ./game { Game }
import ./units { second }

const afresh = "Give up this run and start afresh? y yes any other key no"
const again = "Give up today and play it again? y yes any other key no"
const quit = "Quit? Nothing is saved. y yes any other key no"

fn Game.is_at_a_first_morning(edit self) -> Bool {
  @lines()[0].starts_with("Light 1 of 6 RED 40s")
    and @pouch() == "(1)×4 (2)×5 [5]×2 [10]×1"
    and @lines().has("Book Nothing is owed.")
}

test "n and r ask in place of the keys at dusk, and only y goes ahead" {
  var game = Game.with_bright(2)
  game.skip_to_dusk()
  report = game.lines()
  expect report[0].ends_with(" Day 1") and report.has("You began with ₵34, and now hold ₵39.")
  expect report.any(line => line.starts_with("You owe Bright ₵2 "))

  for (key, question, refusal) in [("n", afresh, "n"), ("r", again, "t")] {
    game.press(key)
    expect game.lines() == report[..report.size - 1] + [Text(question)]
    game.press(refusal)
    expect game.lines() == report
    game.press("y")
    expect game.lines() == report
  }

  game.press("r")
  game.press("y")
  expect game.is_at_a_first_morning() and game.app.day_number == 1

  _ = game.serve(2, _ => true)
  game.skip_to_dusk()
  game.press("n")
  game.press("y")
  expect game.is_at_a_first_morning()
}

test "time stops while q asks, and the space that says no makes no handoff" {
  var game = Game.new(1)
  game.wait_for_red(35)
  _ = game.go_to_first_caller()
  game.wait_for_red(30)
  game.press("q")
  game.wait(10 * second)
  expect game.last_line() == quit and game.screen().contains("RED 30s")

  game.press(" ")
  game.wait(2 * second)
  expect game.last_line().ends_with("q quit") and game.screen().contains("RED 28s")
  expect game.screen().contains("Sale   Bright wants") and game.app.day.till.tabs.is_empty()
}

test "q asks on every page, and after a no she's still on that page" {
  var game = Game.with_bright(2)
  game.press(each("", "p", "?"))
  if each(false, true) { game.skip_to_dusk() }
  page = game.lines()
  game.press("q")
  expect not game.session.has_quit() and game.lines() == page[..page.size - 1] + [Text(quit)]
  game.press(each("q", " ", "p", "?"))
  expect not game.session.has_quit() and game.lines() == page
}
