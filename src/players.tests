// Players who serve everyone that they can.
import ./day { Call, Day }
import ./units { cell }

// A `hasty` player goes to the nearest sale that isn't marked, and a `thrifty` one will go further
// for coins.
pub type Player = hasty | thrifty

fn Player.choose(self, today: Day) -> Call? {
  today.calls().filter(call => not today.is_marked(call)).min_by(call => {
    detour = if call.handoff != :bag {
      100
    } else if self == :thrifty and call.order.change_due() == 0 {
      70
    } else {
      0
    }

    (call.position - today.seller.position).abs() - detour * cell
  })
}

// Presses one key, as a person might a few times a second.
pub fn Player.press(self, edit today: Day) {
  wanted = @choose(today) else return
  if today.seller.chosen_seat() == wanted.seat { return today.request_handoff(:usual) }

  from = today.chosen_call()?.position else today.seller.position
  if wanted.position == from { return today.request_handoff(:usual) }
  today.head(if wanted.position > from { :forward } else { :back })
}

// Moves her on toward passing up another bag, marked or not. She never takes a bill.
pub fn offer_bags(edit today: Day) {
  if today.seller.handing is not none { return }
  if today.chosen_call() is some(call) and call.handoff == :bag {
    if today.seller.requests.is_empty() { today.request_handoff(:even_if_marked) }
  } else if today.answerable_calls().first_where(call => call.handoff == :bag) is some(next) {
    from = today.chosen_call()?.position else today.seller.position
    today.head(if next.position > from { :forward } else { :back })
  }
}
