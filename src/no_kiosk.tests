// Pins how a run of days plays without the kiosk. The checksum should change only with a rule about
// who calls or what's sold.
import random
import ./game { Game }
import ./players { press_at_random }

test "if she never presses b, days of random keys have the same calls, pouch and book" {
  var checksum: u64 = 0, rng = random.new(1), game = Game.new(1)
  for _ in 0..10 {
    edit today = game.app.day
    while not today.is_over() {
      _ = press_at_random(edit today, edit rng)
      today.tick()
      seen = "{today.calls()} {today.till.pouch} {today.till.tabs} {today.till.takings}"
      for byte in seen.bytes { checksum = checksum *% 31 +% u64(byte) }
    }

    game.press("t")
  }

  expect checksum == 977405718176353523
}
