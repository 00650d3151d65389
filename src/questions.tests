// The keys that throw play away ask first. How the process then ends is in main.tests.
import extra/tui { Event }
import ./game { Game, all_keys, float, on_each_page }
import ./units { second }

const afresh = "Give up this run and start afresh? y yes any other key no"
const again = "Give up today and play it again? y yes any other key no"
const quit = "Quit? Nothing is saved. y yes any other key no"

fn Game.is_at_a_first_morning(edit self) -> Bool {
  @lines()[0].starts_with("Light 1 of 6 RED 40s")
    and @pouch() == float
    and @lines().has("Book Nothing is owed.")
}

test "n and r ask in place of the keys at dusk, and only y goes ahead" {
  var game = Game.with_bright(2)
  game.skip_to_dusk()
  report = game.lines()
  expect report[0].ends_with(" Day 1") and report.has("You began with ₵34, and now hold ₵39.")
  expect report.any(line => line.starts_with("You owe Bright ₵2 "))

  for (key, question, refusal) in [("n", afresh, "n"), ("r", again, "t")] {
    game.press(key)
    expect game.lines() == report[..report.size - 1] + [Text(question)]
    game.press(refusal)
    expect game.lines() == report
    game.press("y")
    expect game.lines() == report
  }

  game.press("r")
  game.press("y")
  expect game.is_at_a_first_morning() and game.app.day_number == 1

  _ = game.serve(2, _ => true)
  game.skip_to_dusk()
  game.press("n")
  game.press("y")
  expect game.is_at_a_first_morning()
}

test "time stops while q asks, and the space that says no makes no handoff" {
  var game = Game.new(1)
  _ = game.go_to_first_caller()
  game.press("q")
  game.wait(10 * second)
  expect game.last_line() == quit and game.screen().contains("RED 30s")

  game.press(" ")
  game.wait(2 * second)
  expect game.last_line().ends_with("q quit") and game.screen().contains("RED 28s")
  expect game.screen().contains("Sale   Bright wants") and game.app.day.till.tabs.is_empty()
}

test "a pasted y is no answer, and a capital Y says no" {
  var game = Game.new(1)
  game.wait(2 * second)
  game.press("q")
  game.send(:paste("y"))
  game.wait(2 * second)
  expect game.last_line() == quit and game.screen().contains("RED 38s")

  game.press("Y")
  game.wait(second)
  expect game.last_line().ends_with("q quit") and game.screen().contains("RED 37s")
  expect not game.session.has_quit()
}

test "q asks on every page, and after a no she's still on that page" {
  var game = Game.with_bright(2)
  game.press(each("", "p", "?"))
  if each(false, true) { game.skip_to_dusk() }
  page = game.lines()
  game.press("q")
  expect not game.session.has_quit() and game.lines() == page[..page.size - 1] + [Text(quit)]
  game.press(each("q", " ", "p", "?"))
  expect not game.session.has_quit() and game.lines() == page
}

test "q and then y quits from every page" {
  var game = Game.new()
  game.press(each("", "p", "?"))
  if each(false, true) { game.skip_to_dusk() }
  game.press("qy")
  expect game.session.has_quit()
}

test "in a terminal that's too small, q quits at once, and y doesn't answer a hidden question" {
  var game = Game.new()
  game.skip_to_dusk()
  game.press(each("", "n", "r", "q"))
  before = game.screen()
  game.session.resize((79, 24))
  game.press("y")
  game.session.resize((80, 24))
  expect game.screen() == before and not game.session.has_quit()

  game.session.resize((79, 24))
  game.press("q")
  expect game.session.has_quit()
}

const yes = Event.key(:char('y'), :plain)

fn Game.is_asking(edit self) -> Bool { @screen().contains("any other key no") }

// How far the run has got. This only goes down if play is thrown away.
fn Game.progress(self) -> (Int, Int, Int) {
  if @session.has_quit() { return (0, 0, 0) }
  traffic = @app.day.traffic
  (@app.days_played, traffic.light_number, if traffic.light is :red(left) { -left } else { 0 })
}

test "on any page, no single key throws play away" {
  start = on_each_page()
  for key in all_keys() {
    var game = copy start
    game.send(key)
    expect game.progress() >= start.progress()
  }
}

test "on any page, any key but y withdraws a question and changes nothing" {
  var start = on_each_page(), questions = 0
  screen = start.screen()
  for first in all_keys() {
    var asked = copy start
    asked.send(first)
    if not asked.is_asking() { continue }

    questions += 1
    asked.wait(second)
    for refusal in all_keys().filter(key => key != yes) {
      var game = copy asked
      game.send(refusal)
      expect not game.session.has_quit()
        and game.state() == start.state()
        and game.screen() == screen
    }
  }

  expect questions > 0
}

table GameKey | bytes: Str {
  yes         | "y"
  new_game    | "n"
  replay      | "r"
  quit        | "q"
  tomorrow    | "t"
  buy_coins   | "b"
  pause       | "p"
  help        | "?"
  space       | " "
}

type Step = press(GameKey) | wait | skip_to_dusk

test "in any order of keys, play is thrown away just when y answers a question" (
  steps: List<Step>,
) {
  var game = Game.new()
  game.wait(1)
  for step in steps {
    (before, was_asking) = (game.progress(), game.is_asking())
    match step {
      :press(key) => game.press(key.bytes)
      :wait => game.wait(2)
      :skip_to_dusk => game.skip_to_dusk()
    }

    expect (game.progress() < before) == (was_asking and step == :press(:yes))
    if game.session.has_quit() { return }
  }
}
