// The state of the game. This module knows nothing about the terminal.
import ./day { Day }

// A day's number seeds its traffic and its passengers.
pub data App { day_number: Int, day: Day }

pub fn App.new(day_number: Int) -> App { App { day_number, day: Day.new(day_number) } }

// These are short, so that they're easy to type again.
pub fn random_day_number() -> Int { Random.below(100_000) }
