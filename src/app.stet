// The state of the game. This module knows nothing about the terminal.
import ./day { Day }

pub data App { day: Day }

pub fn App.new(seed: Int) -> App { App { day: Day.new(seed) } }
