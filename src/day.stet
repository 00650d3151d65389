// One day at the roadside, a tick at a time.
import random { Rng }
import ./cash { Cash }
import ./kiosk
import ./names { Place, has_distinct_names, name_at, name_in }
import ./passengers { Passengers }
import ./regulars { Visit, has_met_regulars, is_no_regular_dropped }
import ./routes { Seat }
import ./seller { Direction, Handing, Request, Seller, can_get_to }
import ./tick_rules as rules
import ./till { Handoff, Order, Till, bag_price }
import ./traffic { Traffic, is_next_tick, stop_line }
import ./units { cell, second }

// The pouch that she begins her first day with.
const float = Cash { counts: [4, 5, 2, 1, 0, 0] }

// The latest thing that the player should be told.
pub type News =
  | sold(order: Order, change: Cash, is_won_over: Bool)
  | no_change(order: Order, handoff: Handoff)
  | outrun(Handoff)

pub type Day {
  rng: Rng,
  pub readonly traffic: Traffic,
  pub readonly passengers: Passengers,
  pub readonly seller: Seller = Seller.new(),
  pub readonly till: Till,
  latest_news: News? = none,
}
  // Nothing about a sale changes while she's in the middle of one of its handoffs.
  claim if @seller.handing is some(handing) { is_as_begun(handing, @till, @passengers) }

  // Her hands are free at dusk, so the kiosk can't change a pouch that she's counting from.
  claim if @traffic.light is :dusk { @seller.handing is none }

  // Among callers, the book, expected regulars and those won over, one name means one passenger.
  claim has_distinct_names(@passengers, @till)

  // Whoever is in the book keeps their seat, so nobody else calls from it.
  claim every seat, _ in @till.tabs { @passengers.at(seat) is some(:served(_)) }

// Whether this is still the sale's next handoff, and the sale's mark is the one that she saw. She
// only ever counts out change that she has.
spec fn is_as_begun(handing: Handing, till: Till, passengers: Passengers) -> Bool {
  seat = handing.seat
  order = (till.tabs.get(seat)?.order else passengers.order_at(seat)) else return false
  handing.handoff == till.next_handoff(seat)
    and handing.was_marked == (till.change_for(seat, order) is none)
    and not (handing.handoff == :change and handing.was_marked)
}

pub fn Day.new(seed: Int) -> Day {
  var rng = random.new(seed)
  traffic = Traffic.new(edit rng)
  passengers = Passengers.new(edit rng)
  Day { rng, traffic, passengers, till: Till.new(float) }
}

pub fn Day.is_over(self) -> Bool { @traffic.light is :dusk }

// The number of customers who will look for her tomorrow.
pub fn Day.hearts(self) -> Size { @passengers.regulars.won_over.size }

pub fn Day.buy_coins(edit self) {
  require @is_over()

  // The kiosk neither gains her nor costs her a cedi.
  claim @till.held() == (old @till).held()
  claim @till.pouch == kiosk.count_out((old @till).pouch.value())

  // So a second visit changes nothing.
  claim @till.pouch == kiosk.count_out(@till.pouch.value())

  // Only the pouch changes, so whatever is set aside is still there.
  claim identical(@till.tabs, (old @till).tabs) and @till.takings == (old @till).takings
  claim @till.float == (old @till).float and @till.earlier_takings == (old @till).earlier_takings
  claim identical(self, Day { ..old self, till: @till })

  @till.buy_coins()
}

// Where a passenger was before the night.
spec fn last_night(place: Place) -> Place {
  if place is :expected(visit) { :won_over(visit) } else { place }
}

pub fn Day.next_morning(self, seed: Int) -> Day {
  require @is_over()

  // The night changes nothing: every piece and every entry in the book is there in the morning.
  claim result.till.pouch == @till.pouch and identical(result.till.tabs, @till.tabs)
  claim result.till.float == @till.float
  claim result.till.earlier_takings == @till.earlier_takings + @till.takings
  claim every seat, _ in @till.tabs {
    result.passengers.was_served_in_time(seat) == @passengers.was_served_in_time(seat)
  }

  // The morning's regulars are just those whom the report counted.
  claim identical(result.passengers.regulars.expected, @passengers.regulars.won_over)
  claim every seat: Seat { result.passengers.at(seat) is none or @till.tabs.has(seat) }

  claim result.traffic.light_number == 1 and result.traffic.light == :red(40 * second)
  claim result.till.takings == 0 and result.hearts() == 0 and result.passengers.regulars.kept == 0

  var rng = random.new(seed)
  traffic = Traffic.new(edit rng)
  passengers = @passengers.next_morning(@till, edit rng)
  till = @till.next_morning()
  prove every place: Place {
    name_in(passengers, till, place) is none
      or place is not :won_over(_)
        and name_in(passengers, till, place) == name_in(@passengers, @till, last_night(place))
  }

  Day { rng, traffic, passengers, till }
}

// A passenger who wants her at their window, to begin an exchange or to finish one.
pub data Call { seat: Seat, position: Int, speed: Int, order: Order, handoff: Handoff }

pub fn Day.call_at(self, seat: Seat) -> Call? {
  // Whoever is in the book calls for her whenever their bus is on the road.
  claim if @till.tabs.get(seat) is some(tab)
      and @traffic.buses.any(other => other.route == seat.route) {
    result is some(call) and call.seat == seat and call.order == tab.order and call.handoff != :bag
  }

  bus = try @traffic.bus(seat.route)
  order = try (@till.tabs.get(seat)?.order else @passengers.order_at(seat))
  Call {
    seat,
    position: bus.position(seat),
    speed: bus.speed,
    order,
    handoff: @till.next_handoff(seat),
  }
}

// From the front of the queue to the back.
pub fn Day.calls(self) -> List<Call> { @traffic.seats_at_curb().filter_map(seat => @call_at(seat)) }

// The calls that she may still answer. Others go on waving as their bus crosses the junction.
pub fn Day.answerable_calls(self) -> List<Call> {
  @calls().filter(call => can_get_to(call.position))
}

pub fn Day.is_marked(self, call: Call) -> Bool {
  // A call is marked just if no choice of her pieces comes to its change.
  claim result == every way: Cash {
    not @till.within_reach(call.seat).holds(way)
      or way.value() != call.order.payment.value() - call.order.bags * bag_price
  }

  @till.change_for(call.seat, call.order) is none
}

// The call that she's at, or on her way to.
pub fn Day.chosen_call(self) -> Call? { @call_at(try @seller.chosen_seat()) }

// The call that her hands are busy with, or else the one that she has chosen.
pub fn Day.current_call(self) -> Call? {
  if @seller.handing is some(handing) { @call_at(handing.seat) } else { @chosen_call() }
}

// A refusal says what to do next, so it's news only while its caller would get the next press.
pub fn Day.news(self) -> News? {
  some(:no_change(order, handoff)) = @latest_news else return @latest_news
  call = try @chosen_call()
  if call.order == order and call.handoff == handoff and @is_marked(call) {
    @latest_news
  } else {
    none
  }
}

// Sends her to the next caller that way, beyond the one that she has chosen. If there's none, she
// jogs a little way, but one key too many doesn't take her from a caller while the light is red.
pub fn Day.head(edit self, direction: Direction) {
  claim identical(@till, old @till) and @seller.handing == (old @seller).handing
  claim @seller.requests.is_empty() or @seller.requests == (old @seller).requests

  // She's never sent after a window that has crossed the line.
  claim if @seller.chosen_seat() is some(seat) and (old @seller).chosen_seat() != seat {
    @traffic.position(seat) is some(position) and position <= stop_line
  }

  from = @chosen_call()?.position else @seller.position
  beyond = @answerable_calls().filter(call => (call.position - from) * direction.sign > 0)
  if beyond.min_by(call => call.position * direction.sign) is some(next) {
    @seller.choose(:window(next.seat))
  } else if @chosen_call() is none or @traffic.light is :green {
    @seller.take_stride(direction)
  }
}

// Queues the next handoff with the caller that she has chosen, or else one who's within reach. If
// she's still jogging or has her hands full, she begins it as soon as she can.
pub fn Day.request_handoff(edit self, request: Request) {
  claim identical(@till, old @till) and @seller.handing == (old @seller).handing
  claim @seller.requests.items() == (old @seller).requests.items() + [request]
    or (old self).chosen_call() is none and @seller.requests == (old @seller).requests

  nearby = @calls().first_where(call => @seller.can_reach(call.position))
  call = (@chosen_call() else nearby) else return
  @seller.goal = :window(call.seat)
  @seller.requests.push_back(request)
}

// Whether this seat's bus is on the road, and she's within three cells of its window.
pub spec fn Day.is_at(self, seat: Seat) -> Bool {
  @traffic.bus(seat.route) is some(bus)
    and -3 * cell <= bus.position(seat) - @seller.position <= 3 * cell
}

// The claims are grouped by the rules in NOTES.md. The other rules that are proved aren't about a
// tick: 1 is claimed by `make_change`, 9 by `next_morning` and 11 by `buy_coins`.
pub fn Day.tick(edit self) {
  // Rule 2: a sale that isn't marked has its change, and a marked one is the player's choice.
  claim rules.change_is_set_aside_unless_marked(old self, self, (old @seller).handing)
  claim rules.change_stays_set_aside(old self, self)
  claim rules.unmarked_sales_go_ahead(old self, self)
  claim rules.marked_sales_start_only_on_request(old self, self)
  claim rules.no_request_is_made_up(old self, self)

  // Rule 3: what she owes stays in the book.
  claim rules.debts_stay_until_paid(old self, self)

  // Rule 4: no money appears or vanishes.
  claim rules.float_and_past_takings_stay(old self, self)

  // Rule 5: a sale goes bag, bill, change, and nothing changes hands unless she's at that window.
  claim rules.sales_move_by_one_handoff(old self, self)
  claim rules.book_changes_only_at_window(old self, self)
  claim rules.money_moves_only_in_handoff(old self, self, (old @seller).handing)

  // Rule 6: a red lasts forty seconds.
  claim is_next_tick(old @traffic, @traffic)

  // Rule 7: nobody's name changes.
  claim rules.nobody_is_renamed(old self, self)

  // Rule 10: each regular calls once or is put off, and is counted as kept at most once.
  claim has_met_regulars(old @passengers, @passengers, @traffic)
  claim is_no_regular_dropped(old @passengers, @passengers)
  claim rules.regulars_are_kept_by_bag(old self, self, (old @seller).handing)

  // Rule 13: who is won over. These follow one exchange from its start to its finish.
  claim rules.heart_waits_for_bag(old self, self, (old @seller).handing)
  claim rules.timing_is_settled_by_bag(old self, self)
  claim rules.timing_stays_settled(old self, self)
  claim rules.customers_are_won_at_finish(old self, self)

  @traffic.tick(edit @rng)
  @passengers.tick(@traffic, @till, @seller.handing?.seat, edit @rng)
  @seller.jog(@traffic)

  // She began her handoff before this tick, so it isn't with a regular who was still expected then.
  prove if @seller.handing is some(handing) {
    every visit, regular in (old @passengers).regulars.expected {
      name_in(old @passengers, @till, :expected(visit))
          != name_in(old @passengers, @till, :seated(handing.seat))
        and not @passengers.is_calling(handing.seat, regular)
    }
  }

  if @seller.handing.take() is some(handing) { @continue_handoff(handing) }
  prove if @seller.is_selling_on_credit() {
    (old @seller).is_selling_on_credit() and @seller.handing?.seat == (old @seller).handing?.seat
  }

  if @seller.chosen_seat() is not none and @chosen_call() is none { @seller.choose(none) }
  @begin_handoff()
}

fn Day.begin_handoff(edit self) {
  // A sale that isn't marked is never refused.
  claim if (old @seller).handing is none
      and not (old @seller).requests.is_empty()
      and (old self).chosen_call() is some(call)
      and (old self).is_at(call.seat)
      and not (old self).is_marked(call) {
    @seller.handing is some(handing) and handing.seat == call.seat
  }

  claim if @seller.is_selling_on_credit() {
    @seller.handing == (old @seller).handing or (old @seller).requests.first() == :even_if_marked
  }

  if @seller.handing is not none { return }
  call = @chosen_call() else return
  if not @seller.can_reach(call.position) { return }

  request = @seller.requests.pop_front() else return
  change = @till.change_for(call.seat, call.order)
  if change is none and not can_do_without_change(call.handoff, request) {
    @latest_news = :no_change(call.order, call.handoff)
    @seller.requests.clear()
    return
  }

  @latest_news = none
  @seller.handing = Handing.new(call.seat, call.handoff, change)
}

table can_do_without_change(handoff: Handoff, request: Request) -> Bool {
  :bag    | :usual          => false
  :bag    | :even_if_marked => true
  :bill   | _               => true
  :change | _               => false
}

// This seat's passenger may have had their bag. Nobody else has come, gone or got a new name.
spec fn has_served_at_most(before: Day, after: Day, served: Seat) -> Bool {
  has_no_new_names = every seat: Seat {
    name = name_at(after.passengers, after.till, seat)
    name is none or name == name_at(before.passengers, before.till, seat)
  }

  has_same_passengers = every seat: Seat {
    after.passengers.at(seat) == before.passengers.at(seat)
      or seat == served
        and rules.is_new_in_book(before, after, seat)
        and after.passengers.at(seat) is some(:served(_))
  }

  has_no_new_names
    and has_same_passengers
    and identical(after.passengers.regulars.expected, before.passengers.regulars.expected)
}

fn Day.continue_handoff(edit self, take handing: Handing) {
  proved require @seller.handing is none
  proved require @traffic.bus(handing.seat.route) is none
    or is_as_begun(handing, @till, @passengers)

  // The proof of `tick` doesn't look inside a handoff, so these are the rules that one could break.
  claim rules.change_is_set_aside_unless_marked(old self, self, handing)
  claim rules.change_stays_set_aside(old self, self)
  claim rules.debts_stay_until_paid(old self, self)
  claim rules.sales_move_by_one_handoff(old self, self)
  claim rules.book_changes_only_at_window(old self, self)
  claim rules.money_moves_only_in_handoff(old self, self, handing)
  claim rules.regulars_are_kept_by_bag(old self, self, handing)
  claim rules.timing_is_settled_by_bag(old self, self)
  claim rules.customers_are_won_at_finish(old self, self)

  // The rules about names and calls hold because a handoff leaves those alone.
  claim has_served_at_most(old self, self, handing.seat)

  if @call_at(handing.seat) is some(call) and @seller.can_reach(call.position) {
    handing.work_beside(call.speed)
    if handing.done < handing.work { @seller.handing = handing } else { @finish_handoff(call) }
  } else {
    @latest_news = :outrun(handing.handoff)
  }
}

fn Day.finish_handoff(edit self, call: Call) {
  proved require @seller.handing is none
  proved require name_at(@passengers, @till, call.seat) == call.order.name
  proved require @till.next_handoff(call.seat) != :change
    or @till.change_for(call.seat, @till.tabs[call.seat].order) is not none

  // Nobody else has this name, so it's free for tomorrow's regular once the exchange is finished.
  prove name_in(@passengers, @till, :seated(call.seat)) == call.order.name
  prove every place: Place {
    place == :seated(call.seat) or name_in(@passengers, @till, place) != call.order.name
  }

  match @till.next_handoff(call.seat) {
    :bag => {
      @till.pass_bag(call.seat, call.order)
      @passengers.serve(call.seat)
    }
    :bill => {
      @till.take_bill(call.seat)
      if not @till.tabs.has(call.seat) { @finish_sale(call, Cash {}) }
    }
    :change => {
      change = @till.give_change(call.seat)

      // The pouch can't have changed while she was counting.
      prove change is not none
      @finish_sale(call, change else never)
    }
  }
}

fn Day.finish_sale(edit self, call: Call, change: Cash) {
  proved require every place: Place { name_in(@passengers, @till, place) != call.order.name }

  @latest_news = :sold(call.order, change, @passengers.was_served_in_time(call.seat))
  @passengers.see_off(Visit { seat: call.seat, light_number: @traffic.light_number }, call.order)
  prove every place: Place {
    if place != :won_over(Visit { seat: call.seat, light_number: @traffic.light_number }) {
      name_in(@passengers, @till, place) == name_in(old @passengers, @till, place)
    }
  }
}
