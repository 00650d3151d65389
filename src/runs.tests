// Plays runs of days. An onlooker keeps their own list of regulars, from the calls and the sales
// that they see, and checks the rules in NOTES.md against it at every tick.
import random
import ./day { Day }
import ./game { Game }
import ./players { Player, press_at_random }
import ./routes { Seat }
import ./units { second }

data Customer { name: Text, seat: Seat, light_number: Int, last_bags: Int }

type Run {
  game: Game,
  days: Int = 1,
  takings: Int = 0,  // Of all the days.
  began_with: Int = 34,
  last_count: Int = 0,
  expected: List<Customer> = [],
  // The seats of the regulars who have called today, until they finish or leave with no bag.
  regulars: Set<Seat> = Set(),
  // Whether a heart or a ★ showed as she last began to pass a bag to each seat, on any day.
  began_in_time: Map<Seat, Bool> = Map(),
  won_over: List<Customer> = [],
  kept: Int = 0,
  // The times, on any day, that a regular's window was held, with a stop left and without.
  put_off: Int = 0,
  shut_out: Int = 0,
}

fn Run.new(day_number: Int) -> Run { Run { game: Game.new(day_number) } }

fn Run.tick(edit self) {
  before = copy @game.app.day
  @game.app.day.tick()
  today = copy @game.app.day
  @watch_sales(before, today)
  @watch_arrivals(before, today)
  @regulars.retain(seat => today.call_at(seat) is not none or today.till.tabs.has(seat))
  for call in today.calls() {
    has_star = today.passengers.at(call.seat) is some(:regular(_))
    expect has_star == (@regulars.has(call.seat) and call.handoff == :bag)
  }

  @check_names(today)
  expect held(today) == 34 + @takings + today.till.tabs.values().sum(tab => tab.debt())
}

fn held(today: Day) -> Int {
  today.till.pouch.value() + today.till.tabs.values().sum(tab => tab.set_aside.value())
}

fn Run.watch_sales(edit self, before: Day, today: Day) {
  @kept += @regulars.count(seat => today.till.tabs.has(seat) and not before.till.tabs.has(seat))
  for seat, tab in before.till.tabs {
    if not tab.is_paid and today.till.tabs.get(seat) != tab { @takings += 3 * tab.order.bags }
    if today.till.tabs.has(seat) { continue }

    some(:sold(order, _, is_won_over)) = today.news() else panic("there's no news of the sale")
    expect is_won_over == @began_in_time[seat]
    if @regulars.has(seat) { expect is_won_over }
    if is_won_over {
      light_number = today.traffic.light_number
      @won_over.push(Customer { name: order.name, seat, light_number, last_bags: order.bags })
    }
  }

  expect today.hearts() == @won_over.size
  if today.seller.handing is some(handing) and handing.handoff == :bag and handing.done == 0 {
    has_heart =
      today.passengers.at(handing.seat) is some(:calling(_, waited)) and waited < 8 * second
    @began_in_time[handing.seat] = has_heart or @regulars.has(handing.seat)
  }
}

fn Run.watch_arrivals(edit self, before: Day, today: Day) {
  for seat in @regulars {
    // A regular never gives up.
    if today.traffic.bus(seat.route) is not none and not before.till.tabs.has(seat) {
      expect today.call_at(seat)?.order == before.call_at(seat)?.order
    }
  }

  at_curb = today.traffic.seats_at_curb()
  for customer in @expected.filter(customer => customer.is_due(today, at_curb)) {
    order = today.call_at(customer.seat)?.order else panic("{customer.name} didn't call")
    if before.till.tabs.get(customer.seat) is some(tab) {
      expect order == tab.order and order.name != customer.name
      @find_later_stop(customer)
    } else {
      expect order.name == customer.name and order.bags == [2, 3, 3][customer.last_bags - 1]
      @regulars.add(customer.seat)
    }
  }

  @expected.retain(customer => not customer.is_due(today, at_curb))
}

fn Run.find_later_stop(edit self, customer: Customer) {
  taken = @expected.filter(other => other.seat == customer.seat).map(other => other.light_number)
  for light_number in [customer.light_number + 2, customer.light_number + 4] {
    if light_number <= 6 and not taken.has(light_number) {
      @expected.push(Customer { ..customer, light_number })
      @put_off += 1
      return
    }
  }

  @shut_out += 1
}

fn Customer.is_due(self, today: Day, at_curb: [Seat]) -> Bool {
  @light_number == today.traffic.light_number and at_curb.has(@seat)
}

fn Run.check_names(self, today: Day) {
  var names = today.till.tabs.map((_, tab) => tab.order.name[..])
  calls = today.calls()
  for call in calls {
    if not today.till.tabs.has(call.seat) { names.push(call.order.name) }
  }

  for customer in @expected { names.push(customer.name) }
  for customer in @won_over { names.push(customer.name) }
  expect Set.of(names).size == names.size
}

// Checks the report, presses t, and checks the morning.
fn Run.pass_night(edit self) {
  dusk = copy @game.app.day
  lines = @game.lines()
  expect @expected.is_empty() and not @game.screen().contains("…")
  expect lines.has("You began with ₵{@began_with}, and now hold ₵{held(dusk)}.")
  expect lines.has("Tomorrow {@won_over.size.with_noun("customer", "customers")} will look for you")
  expect @game.screen().count("♥") == @won_over.size
  expect lines.has("₵{@takings} over {@days} days") == (@days > 1)
  expect lines.has("Kept {@kept} of {@last_count.with_noun("regular", "regulars")}") == (@days > 1)

  @game.press("t")
  morning = @game.app.day
  expect morning.till.pouch == dusk.till.pouch and morning.till.tabs == dusk.till.tabs
  expect morning.till.takings == 0 and morning.hearts() == 0 and not @game.screen().contains("…")

  @days += 1
  @began_with = held(dusk)
  @last_count = @won_over.size
  @expected = replace(edit @won_over, [])
  @regulars = Set()
  @kept = 0
}

fn Run.serve_everyone(edit self) {
  while not @game.app.day.is_over() {
    Player.thrifty.press(edit @game.app.day)
    for _ in 0..second / 4 { @tick() }
  }
}

fn Run.play_at_random(edit self, edit rng: random.Rng) {
  while not @game.app.day.is_over() {
    _ = press_at_random(edit @game.app.day, edit rng)
    @tick()
  }
}

test "five days from the largest number, serving everyone that she can" {
  var run = Run.new(Int.max_value())
  for number in ["9223372036854775807", "0", "1", "2", "3"] {
    run.serve_everyone()
    expect run.game.lines().any(line => " {line}".ends_with(" Day {number}"))
    expect (run.kept > 0) == (run.days > 1)
    run.pass_night()
  }
}

test "the rules hold from day to day, whatever keys are pressed" {
  var rng = random.new(each(0..4))
  var run = Run.new(rng.below(1000))
  for _ in 0..5 {
    run.play_at_random(edit rng)
    run.pass_night()
  }

  // Each of these runs really does have regulars whose windows are held.
  expect run.put_off > 0 and run.shut_out > 0
}

test "the rules hold from day to day when she buys coins, whatever is set aside" {
  var rng = random.new(each(0..4))
  var run = Run.new(rng.below(1000)), ever_set_aside = 0
  for _ in 0..5 {
    run.play_at_random(edit rng)
    before = copy run.game.app.day
    run.game.buy_coins()
    till = run.game.app.day.till
    expect till.tabs == before.till.tabs and till.pouch.value() == before.till.pouch.value()
    expect till.pouch.count(:one) >= 8 and till.pouch.count(:two) >= 8
    ever_set_aside += till.tabs.values().sum(tab => tab.set_aside.value())
    run.pass_night()
  }

  expect ever_set_aside > 0
}

test "the same first number and the same play give the same run of days" {
  var runs = [Run.new(7), Run.new(7)]
  for _ in 0..3 {
    for edit run in runs { run.serve_everyone() }
    expect runs[0].game.screen() == runs[1].game.screen() and runs[0].won_over == runs[1].won_over
    for edit run in runs { run.pass_night() }
  }
}

test "nothing is cut off in a hundred days, whether or not she buys coins" {
  set_time_limit(120s)
  buys_coins = each(false, true)
  var game = Game.new(Int.min_value())
  for _ in 0..100 {
    while not game.app.day.is_over() {
      for _ in 0..40 {
        Player.thrifty.press(edit game.app.day)
        for _ in 0..second / 4 { game.app.day.tick() }
      }

      expect not game.screen().contains("…")
    }

    if buys_coins { game.buy_coins() }
    expect not game.screen().contains("…")
    expect game.screen().count("♥") == game.app.day.hearts()
    game.press("t")
  }

  expect game.app.days_played == 101 and game.app.day.till.total_takings() > 10_000
}
