// The players that the tests share. Each presses at most one key at a time, and leaves the ticks to
// the test, so that it can watch every one.
import random { Rng }
import ./day { Call, Day }
import ./seller { Direction, Request }
import ./till { Handoff }
import ./units { cell }

// An arrow picks the next caller beyond this position.
fn aim(today: Day) -> Int { today.chosen_call()?.position else today.seller.position }

// The arrow that moves her choice toward this call.
pub fn way_to(today: Day, call: Call) -> Direction {
  if call.position > aim(today) { :forward } else { :back }
}

// Call this at every tick. It returns the request that was made, if the key was space or o.
pub fn press_at_random(edit today: Day, edit rng: Rng, uses_credit: Bool = true) -> Request? {
  var request: Request? = none
  match rng.below(60) {
    0 => today.head(:back)
    1 => today.head(:forward)
    2..=9 => request = :usual
    10 if uses_credit => request = :even_if_marked
    else => {}
  }

  today.request_handoff(try request)
  request
}

// Starts a sale with every caller, marked or not, and leaves each with this handoff still to make.
pub fn press_to_fill_book(edit today: Day, stop_before: Handoff) {
  if today.seller.handing is not none { return }
  if today.chosen_call() is some(call) and call.handoff != stop_before {
    if today.seller.requests.is_empty() { today.request_handoff(:even_if_marked) }
  } else if today.answerable_calls().first_where(call => call.handoff != stop_before)
      is some(next) {
    today.head(way_to(today, next))
  }
}

// These serve everyone that they can. A `hasty` player goes to the nearest sale that isn't marked,
// and a `thrifty` one will go further for coins.
pub type Player = hasty | thrifty

fn Player.choose(self, today: Day) -> Call? {
  today.calls().filter(call => not today.is_marked(call)).min_by(call => {
    detour = if call.handoff != :bag {
      100
    } else if self == :thrifty and call.order.change_due() == 0 {
      70
    } else {
      0
    }

    (call.position - today.seller.position).abs() - detour * cell
  })
}

// Call this a few times a second, which is as fast as a person might press.
pub fn Player.press(self, edit today: Day) {
  wanted = @choose(today) else return
  if wanted.position == aim(today) {
    today.request_handoff(:usual)
  } else {
    today.head(way_to(today, wanted))
  }
}
