import ./game { Game }

const sentence = "Dusk. The last bus has gone, and you sit down to count."

fn words_of(screen: Str) -> Text { screen.words().list().join(" ") }

test "the report gives the whole of a long day number, and all the rest" {
  number = each("123456789012345678", "-9223372036854775808")
  var game = Game.new(number.to_int() else panic("that isn't a day"))
  while not game.app.day.is_over() { game.app.day.tick() }
  expect words_of(game.screen())
    == "{sentence} Day {number} "
      + "Takings ₵0 for 0 bags You began with ₵34, and now hold ₵34. "
      + "Tomorrow 0 customers will look for you "
      + "Unfinished None. Everyone is square. "
      + "n new game r this day again ↑ ↓ scroll q quit"
}
