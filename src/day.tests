// A day's handoffs and debts, with no screen.

pub fn wait(edit day: Day, ticks: Int) {
  for _ in 0..ticks { day.tick() }
}

// Waits for a caller of this kind, and goes to their window. Unlike `Game.go_to`, this uses no
// arrows.
pub fn go_to(edit day: Day, is_wanted: fn(Call) -> Bool) -> Call {
  loop {
    expect not day.is_over()
    if day.calls().first_where(is_wanted) is some(call) {
      day.seller.choose(:window(call.seat))
      if day.seller.position == call.position { return call }
    }

    day.tick()
  }
}

// Does one handoff, and returns the ticks that it took.
pub fn hand_over(edit day: Day, request: Request = :usual) -> Int {
  day.request_handoff(request)
  day.tick()
  var ticks = 0
  while day.seller.handing is not none {
    day.tick()
    ticks += 1
  }

  ticks
}

test "each press chooses the next caller that way, and the last one keeps her" {
  var day = Day.new(each(0..5))
  while day.calls().size < 3 { day.tick() }
  calls = day.calls()
  day.head(:back)  // They may all be behind her.
  for _ in 0..20 { day.head(:forward) }
  for call in calls {
    expect day.chosen_call() == call
    day.head(:back)
  }

  expect day.chosen_call() == calls.last()
}

test "she keeps pace with a window until its passenger gives up" {
  var day = Day.new(each(0..5))
  while day.calls().is_empty() { day.tick() }
  day.head(if day.calls()[0].position > day.seller.position { :forward } else { :back })
  wait(edit day, 8 * second)
  for _ in 0..8 * second {
    expect day.chosen_call()?.position == day.seller.position
    day.tick()
  }

  expect day.seller.goal is none
}

test "with nobody calling, she jogs a little way" {
  var day = Day.new(1)
  start = day.seller.position
  day.head(:back)
  wait(edit day, second)
  expect day.seller.position == start - 8 * cell
}

test "a sale takes three handoffs" {
  var day = Day.new(1)
  call = go_to(edit day, call => call.order.change_due() == 2)
  for handoff in Handoff.all {
    expect day.chosen_call()?.handoff == handoff
    expect hand_over(edit day) > 0
  }

  expect day.call_at(call.seat) is none and day.till.takings == call.order.cost()
  expect day.news() == :sold(call.order, Cash.of([:two]), true)
}

test "a marked sale is refused" {
  var day = Day { ..Day.new(1), till: Till.new(Cash.of([:fifty])) }
  call = go_to(edit day, call => call.order.change_due() > 0)
  expect day.is_marked(call)
  expect hand_over(edit day) == 0
    and day.till.tabs.is_empty()
    and day.news() == :no_change(call.order, :bag)
}

test "each press is one handoff, however early it comes" {
  (presses, next) = each((1, some(Handoff.bill)), (2, some(Handoff.change)), (3, none), (50, none))
  var day = Day.new(1)
  call = go_to(edit day, call => call.order.change_due() == 2)
  for _ in 0..presses { day.request_handoff(:usual) }
  wait(edit day, 10 * second)
  expect day.call_at(call.seat)?.handoff == next
    and day.till.tabs.keys().all(seat => seat == call.seat)
}

test "when she's sent away, she finishes the handoff in her hands and no more" {
  var day = Day.new(1)
  call = go_to(edit day, call => call.order.change_due() == 2)
  for _ in 0..3 { day.request_handoff(:usual) }
  day.tick()
  day.seller.take_stride(:back)
  wait(edit day, 5 * second)
  expect day.till.next_handoff(call.seat) == :bill and day.seller.position < call.position
}

test "a handoff is slower beside a bus that's rolling" {
  var standing = Handing.new(Seat { route: :osu, window: 0 }, :bag, Cash {})
  var rolling = Handing.new(Seat { route: :osu, window: 0 }, :bag, Cash {})
  standing.work_beside(0)
  rolling.work_beside(20)
  expect standing.done == 2 * rolling.done
}

test "a bill takes longer to collect once the bus is pulling away" {
  var day = Day.new(1)
  _ = go_to(edit day, call => call.order.change_due() == 2)
  _ = hand_over(edit day)
  var standing = copy day
  while standing.chosen_call()?.speed != 0 { standing.tick() }
  while day.traffic.light is :red(_) or day.chosen_call()?.speed == 0 { day.tick() }
  expect hand_over(edit day) > hand_over(edit standing) and day.till.takings > 0
}

test "with nobody chosen, space serves a caller who's within reach" {
  var day = Day.new(1)
  call = go_to(edit day, call => call.order.change_due() == 2)
  day.seller.choose(none)
  expect hand_over(edit day) > 0 and day.till.tabs.keys() == [call.seat]
}

test "a refusal drops the presses behind it, so a hasty o doesn't start the sale" {
  var day = Day { ..Day.new(1), till: Till.new(Cash {}) }
  _ = go_to(edit day, call => call.order.change_due() > 0)
  day.request_handoff(:usual)
  day.request_handoff(:even_if_marked)
  wait(edit day, 3 * second)
  expect day.till.tabs.is_empty()
}

test "a bus that outruns her leaves the exchange unfinished" {
  var day = Day.new(1)
  call = go_to(edit day, call => call.order.change_due() == 2)
  _ = hand_over(edit day)
  _ = hand_over(edit day)
  while day.chosen_call() is some(chased) and chased.speed < seller.jog_speed { day.tick() }
  _ = hand_over(edit day)
  expect day.news() == :outrun(:change) and day.till.tabs[call.seat].debt() == 2
}

test "a marked sale can be made anyway, and paid off when coins come in" {
  var day = Day { ..Day.new(1), till: Till.new(Cash {}) }
  call = go_to(edit day, call => call.order.change_due() == 2)
  expect hand_over(edit day, :even_if_marked) > 0 and hand_over(edit day) > 0
  expect hand_over(edit day, :even_if_marked) == 0 and day.news() == :no_change(call.order, :change)
  expect day.till.tabs[call.seat].debt() == 2

  _ = go_to(edit day, other => other.order.payment == Cash.of([:two, :one]))
  expect hand_over(edit day) > 0 and hand_over(edit day) > 0
  _ = go_to(edit day, other => other.seat == call.seat)
  expect hand_over(edit day) > 0 and day.till.tabs.is_empty()
}

test "an unfinished exchange waits for its bus, and the same passenger comes back to finish it" {
  handoffs_done = each(1, 2)
  var day = Day.new(1)
  call = go_to(edit day, call => call.order.change_due() == 2)
  for _ in 0..handoffs_done { _ = hand_over(edit day) }
  tab = day.till.tabs[call.seat]

  while day.traffic.light_number < 2 { day.tick() }
  expect day.call_at(call.seat) is none and day.till.tabs[call.seat] == tab

  expect go_to(edit day, other => other.seat == call.seat).order == call.order
  expect day.traffic.light_number == 3
  for _ in handoffs_done..3 { _ = hand_over(edit day) }
  expect day.till.tabs.is_empty() and day.till.takings == call.order.cost()
}

// Has her take a bill at this light, and let the bus go without its change.
fn debt_left_at(light_number: Int) -> (Day, Seat) {
  var day = Day.new(1)
  while day.traffic.light_number < light_number { day.tick() }
  seat = go_to(edit day, call => call.order.change_due() > 0).seat
  _ = hand_over(edit day)
  _ = hand_over(edit day)
  expect day.traffic.light_number == light_number and day.till.tabs[seat].debt() > 0
  while day.traffic.bus(seat.route) is not none { day.tick() }
  (day, seat)
}

test "a debt that's left at one of the first four lights can be paid two lights later" {
  left_at = each(1..=4)
  var (day, seat) = debt_left_at(left_at)
  tab = day.till.tabs[seat]
  expect day.traffic.next_light_for(seat.route) == left_at + 2
  expect go_to(edit day, call => call.seat == seat).order == tab.order
  expect day.traffic.light_number == left_at + 2 and day.till.tabs[seat] == tab
  _ = hand_over(edit day)
  expect day.till.tabs.is_empty() and day.till.held() == 34 + tab.order.cost()
}

test "a debt that's left at light 5 or 6 is still in the book at dusk" {
  var (day, seat) = debt_left_at(each(5, 6))
  tab = day.till.tabs[seat]
  while not day.is_over() {
    expect day.call_at(seat) is none and day.traffic.next_light_for(seat.route) is none
    day.tick()
  }

  expect day.till.tabs[seat] == tab and day.till.held() == 34 + tab.order.cost() + tab.debt()
}

test "a sale is marked though its change is set aside for a bus that has gone for the day" {
  var day = Day { ..Day.new(1), till: Till.new(Cash.of([:two])) }
  while day.traffic.light_number < 5 { day.tick() }
  seat = go_to(edit day, call => call.order.change_due() == 2).seat
  expect hand_over(edit day) > 0 and hand_over(edit day) > 0
  while day.traffic.light_number < 6 { day.tick() }

  call = go_to(edit day, call => call.order.change_due() == 2)
  expect day.is_marked(call) and day.till.tabs[seat].set_aside == Cash.of([:two])
}

// The rest set up extreme days for report.tests and buying_coins.tests. They're here because only
// this file can write to a Day's fields.

// Wins over every caller at once, which no player could.
pub fn win_everyone(edit day: Day) {
  while not day.is_over() {
    day.tick()
    for call in day.calls() {
      visit = Visit { seat: call.seat, light_number: day.traffic.light_number }
      day.passengers.serve(call.seat)
      day.passengers.see_off(visit, call.order)
    }
  }
}

pub fn start_till_with(edit day: Day, pouch: Cash) { day.till = Till.new(pouch) }

// Passes up a bag and takes the bill, wherever she and the bus are.
pub fn leave_owing(edit day: Day, seat: Seat, order: Order) {
  day.till.pass_bag(seat, order)
  day.till.take_bill(seat)
  day.passengers.serve(seat)
}
