import ./cash { Cash }
import ./day { leave_owing, start_till_with, win_everyone }
import ./game { Game, float_line }
import ./routes { Route }
import ./till { Order }
import ./units { second }

const sentence = "Dusk. The last bus has gone, and you sit down to count."

fn words_of(screen: Str) -> Text { screen.words().list().join(" ") }

test "the day ends with the takings, tomorrow's customers and what's unfinished" {
  var game = Game.new()
  for handoffs in [3, 2, 1] {
    _ = game.go_to_first_caller()
    for _ in 0..handoffs {
      game.press(" ")
      game.wait(2 * second)
    }

    while game.app.day.traffic.light is :red(_) { game.app.day.tick() }
    while game.app.day.traffic.light is :green { game.app.day.tick() }
  }

  game.skip_to_dusk()
  lines = game.screen().lines().map(line => Text(line.trim())).filter(line => not line.is_empty())
  expect lines[1..] == [
    "Takings     ₵9 for 3 bags",
    "You began with ₵34, and now hold ₵47.",
    "Pouch       (1)×4    (2)×1    [5]×3    [10]×2   [20]×0   [50]×0",
    "Tomorrow    1 customer will look for you",
    "♥",
    "Unfinished  2 exchanges: you owe ₵4, and are owed ₵3",
    "You owe Kojo ₵4 · Kaneshie bus, back tomorrow · ₵4 set aside",
    "Korkor owes you ₵3 · Achimota bus, back tomorrow · ₵2 set aside",
    "t tomorrow   b buy coins   n new game   r retry   ↑ ↓ scroll   ? help   q quit",
  ]
}

test "a day can be played again, and a stray space doesn't close the report" {
  var game = Game.new()
  game.skip_to_dusk()
  game.press(" ")
  expect game.screen().contains("₵0 for 0 bags") and game.screen().contains("Everyone is square")
  game.press("ry")
  expect game.screen().contains("Light 1 of 6   RED 40s") and game.app.day_number == 1
}

test "the report gives the whole of a long day number, and all the rest" {
  number = each("123456789012345678", "-9223372036854775808")
  var game = Game.new(number.to_int() else panic("that isn't a day"))
  game.skip_to_dusk()
  expect words_of(game.screen())
    == "{sentence} Day {number} "
      + "Takings ₵0 for 0 bags You began with ₵34, and now hold ₵34. "
      + "{float_line} "
      + "Tomorrow 0 customers will look for you "
      + "Unfinished None. Everyone is square. "
      + "t tomorrow b buy coins n new game r retry ↑ ↓ scroll ? help q quit"
}

// The screen's rows with the day's label taken out, which has to be there whole and by itself.
fn Game.rest_of_report(edit self, day_number: Int) -> List<Text> {
  @app.day_number = day_number
  label = "Day {day_number}"
  screen = @screen()
  expect screen.lines().count(line => "{line} ".contains(" {label} ")) == 1
  screen.lines().map(line => Text(line.replace(label, "").trim_end()))
}

test "a day number of any length is shown whole, and nothing else is moved or cut for it" {
  var game = Game.new()
  game.session.resize((each(80, 81, 83, 84, 133), 24))
  if each(false, true) { game.run_up_debts(6) }  // The book then needs every row that it can get.
  game.skip_to_dusk()

  usual = game.rest_of_report(1)
  expect usual[1] == "  {sentence}"
  for zeros in 0..=18 {
    for sign in [1, -1] { expect game.rest_of_report(sign * 10.pow(zeros)) == usual }
  }

  for number in [Int.min_value(), Int.max_value()] { expect game.rest_of_report(number) == usual }
}

test "a number of up to five digits ends the report's first line" {
  number = each(0, 7, 99_999, -99_999)
  var game = Game.new(number)
  game.skip_to_dusk()
  lines = game.screen().lines().map(line => Text(line.trim_end()))
  expect lines[..4]
    == ["", "  {sentence}{"Day {number}".pad_start(21)}", "", "  Takings     ₵0 for 0 bags"]
}

test "from the second day on, the report adds up the takings of all the days" {
  var game = Game.new(1), total = 0, held = 34
  for days in 1..=4 {
    total += game.serve(3, call => call.order.change_due() <= 2).order.cost()
    game.skip_to_dusk()
    expect game.lines().has("You began with ₵{held}, and now hold ₵{34 + total}.")
    expect game.lines().filter(line => line.contains(" over ")).join("")
      == if days == 1 { "" } else { "₵{total} over {days} days" }
    held = 34 + total
    game.press("t")
  }
}

test "the report fits with a heart for every window at every light, and every seat in the book" {
  var game = Game.new(Int.min_value())
  for _ in 0..5 {
    win_everyone(edit game.app.day)
    game.press("t")
  }

  win_everyone(edit game.app.day)
  for seat in Route.all.flat_map(route => route.seats()) {
    order = Order { name: "Fuseini", bags: 1, payment: Cash.of([:fifty]) }
    leave_owing(edit game.app.day, seat, order)
  }

  screen = game.screen()
  expect screen.count("♥") == 84 and screen.contains("Kept 84 of 84 regulars")
  expect screen.contains("₵84 over 6 days") and screen.count(" bus, back tomorrow") == 6
  expect screen.contains("t tomorrow") and not screen.contains("…")
}

test "the report shows every count in the pouch in full, even at five digits" {
  var game = Game.new()
  game.skip_to_dusk()
  start_till_with(edit game.app.day, Cash { counts: [99_999; 6] })
  expect game.lines().has("Pouch (1)×99999 (2)×99999 [5]×99999 [10]×99999 [20]×99999 [50]×99999")
}
