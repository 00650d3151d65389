// The state of the game. This module knows nothing about the screen.
import ./cash { Cash }

pub data App { pouch: Cash }

pub fn App.new() -> App { App { pouch: Cash { counts: [4, 5, 2, 1, 0, 0] } } }
