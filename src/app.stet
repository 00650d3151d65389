// The state of the game. This module knows nothing about the terminal.
import ./day { Day }

// Time passes only while she's `selling`.
pub type Page = guide | selling | paused

// A day's number seeds its traffic and its passengers.
pub data App { day_number: Int, day: Day, page: Page }

pub fn App.new(day_number: Int, page: Page) -> App {
  App { day_number, day: Day.new(day_number), page }
}

// These are short, so that they're easy to type again.
pub fn random_day_number() -> Int { Random.below(100_000) }
