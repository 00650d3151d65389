// The state of the game. This module knows nothing about the terminal.
import ./day { Day }

// `today` is the roadside until dusk, and then the report. Time passes only at the roadside, with
// no question to answer.
pub type Page = opening_guide | guide | today | paused

// The ways to throw play away, and what's asked before each.
pub table Question | wording: Str {
  new_game         | "Give up this run and start afresh?"
  replay_day       | "Give up today and play it again?"
  quit             | "Quit? Nothing is saved."
}

pub data App {
  day_number: Int,        // This seeds the day's traffic and its passengers.
  days_played: Size = 1,  // This includes today.
  morning: Day,           // The day as it began.
  day: Day,
  page: Page,
  question: Question? = none,
}

pub fn App.new(day_number: Int, page: Page) -> App {
  morning = Day.new(day_number)
  App { day_number, morning, day: morning, page }
}

pub fn App.start_tomorrow(edit self) {
  @day_number = if @day_number == Int.max_value() { 0 } else { @day_number + 1 }
  @days_played += 1
  @morning = @day.next_morning(@day_number)
  @day = @morning
}

pub fn App.replay_day(edit self) { @day = @morning }

// These are short, so that they're easy to type again.
pub fn random_day_number() -> Int { Random.below(100_000) }
