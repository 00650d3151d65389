// The game on a terminal that isn't there, for the tests that read the screen.
import random { Rng }
import extra/term_ui as ui
import extra/tui { Event, Key, Mods }
import ./app { App }
import ./day { Call }
import ./passengers { Passengers }
import ./players { press_to_fill_book, way_to }
import ./seller { Seller }
import ./till { Till }
import ./traffic { Traffic }
import ./units { second }
import ./view

pub const left_arrow = "\x1b[D"
pub const right_arrow = "\x1b[C"
pub const down_arrow = "\x1b[B"

// What a player might type at the roadside, whether one key or a whole sale's worth.
pub const roadside_keys = [right_arrow, left_arrow, " ", "   ", "o", "o  "]

// The first morning's pouch, as `Game.pouch` gives it and as its whole line reads.
pub const float = "(1)×4 (2)×5 [5]×2 [10]×1"
pub const float_line = "Pouch {float} [20]×0 [50]×0"

// Bright is the first caller on day 1.
pub fn is_bright(call: Call) -> Bool { call.order.name == "Bright" }

pub data Game { app: App, session: ui.Session }

pub fn Game.new(day_number: Int = 1) -> Game {
  var game = Game { app: App.new(day_number, :today), session: ui.Session.new((80, 24)) }
  _ = game.screen()
  game
}

pub fn Game.screen(edit self) -> Text {
  @session.render((edit provider) => with ui.View = edit provider { view.show(edit @app) }).text()
}

pub fn Game.press(edit self, keys: Str) {
  @session.send_keys(keys)
  _ = @screen()
}

pub fn Game.press_one_of(edit self, keys: [Str], edit rng: Rng) {
  @press(keys[rng.below(keys.size)])
}

pub fn Game.wait(edit self, ticks: Int) {
  for _ in 0..ticks {
    @session.advance(1s / second)
    _ = @screen()
  }
}

pub fn Game.skip_to_dusk(edit self) {
  while not @app.day.is_over() { @app.day.tick() }
}

pub fn Game.skip_to_tomorrow(edit self) {
  @skip_to_dusk()
  @press("t")
}

// The screen's lines that aren't blank, with one space between their words.
pub fn Game.lines(edit self) -> List<Text> {
  @screen().lines().map(line => line.words().list().join(" ")).filter(line => not line.is_empty())
}

pub fn Game.last_line(edit self) -> Text { @lines().last() else panic("the screen is blank") }

// The counts on the screen's Pouch line, leaving out those that are 0.
pub fn Game.pouch(edit self) -> Text {
  [line] = @lines().filter(line => line.starts_with("Pouch ")) else panic("there's no Pouch line")
  line.trim_prefix("Pouch ").words().filter(count => not count.ends_with("×0")).join(" ")
}

fn Game.rows_but_pouch(edit self) -> List<Text> {
  @screen().lines().map(line => Text(if line.trim().starts_with("Pouch ") { "" } else { line }))
}

// Presses b, and checks that the rest of the screen stays as it was.
pub fn Game.buy_coins(edit self) {
  before = @rows_but_pouch()
  @press("b")
  expect @rows_but_pouch() == before
}

// Waits for a call of this kind, and jogs to it.
pub fn Game.go_to(edit self, is_wanted: fn(Call) -> Bool) -> Call {
  while not @app.day.calls().any(is_wanted) {
    expect not @app.day.is_over()
    @wait(1)
  }

  call = @app.day.calls().filter(is_wanted)[0]
  while @app.day.seller.chosen_seat() != call.seat {
    @press(if way_to(@app.day, call) == :forward { right_arrow } else { left_arrow })
  }

  while @app.day.chosen_call()?.position != @app.day.seller.position { @wait(1) }
  call
}

pub fn Game.go_to_first_caller(edit self) -> Call { @go_to(call => call.handoff == :bag) }

// Goes to a caller of this kind, and makes this many handoffs.
pub fn Game.serve(edit self, handoffs: Int, is_wanted: fn(Call) -> Bool) -> Call {
  call = @go_to(is_wanted)
  @press(" ".repeat(handoffs))
  while @app.day.seller.handing is not none or not @app.day.seller.requests.is_empty() { @wait(1) }
  call
}

// Day 1, after this many handoffs with its first caller, who wants one bag and holds up a five.
pub fn Game.with_bright(handoffs: Int) -> Game {
  var game = Game.new(1)
  call = game.serve(handoffs, _ => true)
  expect is_bright(call) and call.seat.route == :lapaz
  game
}

// The Pouch line once that five has been taken.
pub const after_bright = "Pouch (1)×4 (2)×4 [5]×3 [10]×1 [20]×0 [50]×0"

pub fn Game.skip_to_light(edit self, light_number: Int) {
  while @app.day.traffic.light_number < light_number { @app.day.tick() }
}

pub fn Game.wait_for_red(edit self, seconds_left: Int) {
  while @app.day.traffic.light != :red(seconds_left * second) { @app.day.tick() }
}

// Lets the rest of the day pass, and returns the lights at which a call of this kind was made.
pub fn Game.lights_with(edit self, is_wanted: fn(Call) -> Bool) -> List<Int> {
  var lights = List<Int>()
  while not @app.day.is_over() {
    if @app.day.calls().any(is_wanted) { lights.push_unique(@app.day.traffic.light_number) }
    @app.day.tick()
  }

  lights
}

// Lets the rest of the day pass, and returns the lights at which a ★ was anywhere on the road.
pub fn Game.lights_with_a_star(edit self) -> List<Int> {
  var lights = List<Int>()
  @session.resize((260, 24))
  while not @app.day.is_over() {
    if @screen().contains("★") { lights.push_unique(@app.day.traffic.light_number) }
    for _ in 0..second { @app.day.tick() }
  }

  @session.resize((80, 24))
  lights
}

// Takes every bill that she can get to, and gives nobody their change.
pub fn Game.run_up_debts(edit self, until_light: Int) {
  while @app.day.traffic.light_number < until_light {
    press_to_fill_book(edit @app.day, stop_before: :change)
    @app.day.tick()
  }
}

// Every key but Ctrl-C, whether or not the game has a use for it.
pub fn all_keys() -> List<Event> {
  var keys: List<Key> = [:enter, :tab, :backspace, :escape, :insert, :delete, :function(1)]
  keys += [:up, :down, :left, :right, :home, :end, :page_up, :page_down]
  for code in 32..127 { keys.push(:char(Char(u8(code)))) }
  [Mods.plain, :alt, :ctrl]
    .flat_map(mods => keys.map(key => Event.key(key, mods)))
    .filter(event => event != :key(:char('c'), :ctrl))
}

pub fn Game.send(edit self, key: Event) {
  @session.send_event(key)
  _ = @screen()
}

pub fn Game.state(self) -> (Traffic, Passengers, Seller, Till) {
  today = @app.day
  (today.traffic, today.passengers, today.seller, today.till)
}

// Late on a first day, with a book that's long enough to scroll, and has been if it's shown.
pub fn on_each_page() -> Game {
  var game = Game.new()
  game.run_up_debts(6)
  if each(false, true) { game.skip_to_dusk() }
  game.press(each("", "p", "?"))
  game.press(down_arrow)
  game
}
