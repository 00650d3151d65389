// Compares play with recordings of it, to catch a change that nobody meant. Each recording is a
// checksum of what was seen at every tick of ten days.
//
// If one fails, run its function as below, with a commit at which it passed in place of HEAD. The
// first line shows the first day that differs. Give that day to the second, to see what differs at
// which tick.
//
//     stet eval src/recordings.tests --since HEAD 'random_run()'
//     stet eval src/recordings.tests --since HEAD 'random_run(printed_day: 2)'
//
// If the change is meant, record it again: copy the failure's `left` number into the test, and say
// in the commit what changed. Renaming a type or a field that's printed changes the number too.
import random
import ./day { Day }
import ./game { Game }
import ./players { press_at_random }

type Recorder {
  printed_day: Int?,
  random_keys: random.Rng? = none,  // With none, she stands idle.
  checksum: u64 = 0,
}

fn Recorder.play_day(edit self, edit game: Game, describe: fn(Day) -> Text) {
  day_number = game.app.day_number
  edit today = game.app.day
  var tick = 0
  while not today.is_over() {
    if edit @random_keys is some(rng) { _ = press_at_random(edit today, edit rng) }
    today.tick()
    tick += 1
    seen = describe(today)
    for byte in seen.bytes { @checksum = @checksum *% 31 +% u64(byte) }
    if @printed_day == day_number { Console.print("tick {tick}: {seen}") }
  }

  Console.print("after day {day_number}: {@checksum}")
}

fn whole_calls(today: Day) -> Text { today.calls().map(call => "{call}").join("") }

fn idle_first_days(printed_day: Int? = none) -> u64 {
  var recorder = Recorder { printed_day }
  for day_number in 0..10 {
    var game = Game.new(day_number)
    recorder.play_day(edit game, whole_calls)
  }

  recorder.checksum
}

test "with no sales, first days have the recorded callers, under the same names" {
  expect idle_first_days() == 83127948504004610
}

fn money_and_nameless_calls(today: Day) -> Text {
  calls = today.calls().map(call => "{call.position} {call.order.bags} {call.order.payment}")
  "{today.till.takings} {today.till.pouch.counts}{calls.join("")}"
}

fn random_first_days(printed_day: Int? = none) -> u64 {
  var recorder = Recorder { printed_day, random_keys: random.new(1) }
  for day_number in 0..10 {
    var game = Game.new(day_number)
    recorder.play_day(edit game, money_and_nameless_calls)
  }

  recorder.checksum
}

test "with random keys, first days have the recorded calls and money, whatever the names" {
  expect random_first_days() == 15171196873624287820
}

fn calls_and_till(today: Day) -> Text {
  "{today.calls()} {today.till.pouch} {today.till.tabs} {today.till.takings}"
}

fn random_run(printed_day: Int? = none) -> u64 {
  var recorder = Recorder { printed_day, random_keys: random.new(1) }, game = Game.new(1)
  for _ in 0..10 {
    recorder.play_day(edit game, calls_and_till)
    game.press("t")
  }

  recorder.checksum
}

test "with random keys but never b, a run of days has the recorded calls, money and book" {
  expect random_run() == 977405718176353523
}
