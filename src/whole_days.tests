// Plays whole days by the player's own keys, and checks the rules in NOTES.md at every tick.
import random
import ./cash { Cash, Piece }
import ./day { Day }
import ./players { Player, press_at_random }
import ./routes { Route, Seat }
import ./units { cell, second }

// A day, and what an onlooker has seen of it.
type Watched {
  day: Day,
  // The caller for whom o was pressed, for as long as they're the one that she has chosen.
  offered_credit: Seat? = none,
  // Whether the bag that she last began to pass up was marked at that moment.
  was_marked: Bool = false,
  // The open sales that weren't marked as she began them, which promises their change.
  promised: Set<Seat> = Set(),
  // The promises that she honored while a marked sale was in the book too.
  honored_beside_credit: Size = 0,
}

fn Watched.new(seed: Int) -> Watched { Watched { day: Day.new(seed) } }

fn pieces_held(today: Day) -> Cash {
  var held = today.till.pouch
  for _, tab in today.till.tabs { held = held.plus(tab.set_aside) }
  held
}

fn Watched.tick(edit self) {
  if @offered_credit != @day.seller.chosen_seat() { @offered_credit = none }
  before = copy @day
  @day.tick()
  changed = Route.all
    .flat_map(route => route.seats())
    .filter(seat => @day.till.tabs.get(seat) != before.till.tabs.get(seat))
  match changed {
    [] => expect pieces_held(@day) == pieces_held(before)
      and @day.till.takings == before.till.takings
    [seat] => @check_handoff(before, seat)
    else => panic("two exchanges moved at once")
  }

  if @day.seller.handing is some(handing) and handing.handoff == :bag and handing.done == 0 {
    @was_marked = @day.is_marked(@day.call_at(handing.seat) else panic("nobody is calling"))
    if @was_marked { expect @offered_credit == handing.seat }
  }

  for seat, tab in @day.till.tabs {
    // Whoever is in the book calls for her whenever their bus is at the curb.
    if @day.traffic.seats_at_curb().has(seat) {
      expect @day.calls().any(call => call.seat == seat and call.order == tab.order)
    }

    if @promised.has(seat) {
      expect tab.set_aside.value() == tab.order.payment.value() - 3 * tab.order.bags
      expect @day.till.change_for(seat, tab.order) is not none
    } else {
      expect tab.set_aside == Cash {}
    }
  }
}

fn Watched.check_handoff(edit self, before: Day, seat: Seat) {
  window = @day.traffic.position(seat) else panic("that bus is away")
  expect (window - @day.seller.position).abs() <= 3 * cell

  (had, has) = (pieces_held(before), pieces_held(@day))
  after = @day.till.tabs.get(seat)
  tab = before.till.tabs.get(seat) else {
    opened = after else panic("nothing changed")
    expect has == had and not opened.is_paid and before.call_at(seat)?.order == opened.order
    if not @was_marked { @promised.add(seat) }
    return
  }

  due = tab.order.payment.value() - 3 * tab.order.bags
  if tab.is_paid {
    expect after is none and had.holds(has) and had.value() - has.value() == due
  } else {
    expect has == had.plus(tab.order.payment)
    expect after?.is_paid == if due == 0 { none } else { some(true) }
  }

  if after is none and @promised.has(seat) {
    _ = @promised.swap_remove(seat)
    if due > 0 and @day.till.tabs.size > @promised.size { @honored_beside_credit += 1 }
  }
}

fn play_at_random(day_number: Int, uses_credit: Bool, edit rng: random.Rng) -> Watched {
  var watched = Watched.new(day_number)
  while not watched.day.is_over() {
    if press_at_random(edit watched.day, edit rng, uses_credit) == :even_if_marked {
      watched.offered_credit = watched.day.seller.chosen_seat()
    }

    watched.tick()
  }

  watched
}

test "the rules hold whatever keys are pressed" {
  var rng = random.new(each(0..6))
  uses_credit = each(false, true)
  watched = play_at_random(rng.below(1000), uses_credit, edit rng)
  expect watched.day.till.takings > 0

  // With o, each of these days really does mix both kinds of sale.
  expect (watched.honored_beside_credit > 0) == uses_credit
}

test "they hold on a day of any number" (day_number: Int, keys_seed: Int) {
  var rng = random.new(keys_seed)
  expect play_at_random(day_number, true, edit rng).day.till.float == 34
}

// Plays ten days, and returns the takings and the percentage of calls that were marked.
fn Player.play(self) -> (Int, Int) {
  var takings = 0, calls = 0, marked = 0
  for seed in 0..10 {
    var watched = Watched.new(seed)
    while not watched.day.is_over() {
      @press(edit watched.day)
      for _ in 0..second / 3 { watched.tick() }
      calls += watched.day.calls().size
      marked += watched.day.calls().count(call => watched.day.is_marked(call))
    }

    takings += watched.day.till.takings
  }

  (takings, marked * 100 / calls)
}

test "coins run short, and it pays to go out of her way for them" {
  (hasty_takings, hasty_marked) = Player.hasty.play()
  (thrifty_takings, thrifty_marked) = Player.thrifty.play()
  expect 1500 < hasty_takings < thrifty_takings
  expect 15 < thrifty_marked < hasty_marked < 60
}
