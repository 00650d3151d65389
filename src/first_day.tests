// Apart from who is won over, a first day plays as it did when a game was only one day long.
import random
import ./day { Day }
import ./players { press_at_random }

fn add_to(edit checksum: u64, text: Str) {
  for byte in text.bytes { checksum = checksum *% 31 +% u64(byte) }
}

test "with no sales, a first day has the same callers under the same names" {
  var checksum: u64 = 0
  for day_number in 0..10 {
    var today = Day.new(day_number)
    while not today.is_over() {
      today.tick()
      for call in today.calls() { add_to(edit checksum, "{call}") }
    }
  }

  expect checksum == 83127948504004610
}

test "with random keys, a first day has the same calls and takings, whatever the names" {
  var checksum: u64 = 0, rng = random.new(1)
  for day_number in 0..10 {
    var today = Day.new(day_number)
    while not today.is_over() {
      _ = press_at_random(edit today, edit rng)
      today.tick()
      add_to(edit checksum, "{today.till.takings} {today.till.pouch.counts}")
      for call in today.calls() {
        add_to(edit checksum, "{call.position} {call.order.bags} {call.order.payment}")
      }
    }
  }

  expect checksum == 15171196873624287820
}
