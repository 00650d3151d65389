// One day at the roadside, a tick at a time.
import random { Rng }
import ./cash { Cash }
import ./kiosk
import ./names { Place, has_distinct_names, name_at, name_in }
import ./passengers { Passengers }
import ./regulars { Visit, has_met_regulars, is_no_regular_dropped }
import ./routes { Seat }
import ./seller { Direction, Handing, Request, Seller, can_get_to }
import ./till { Handoff, Order, Till, bag_price, has_same_other_tabs, is_one_handoff }
import ./traffic { Traffic, is_next_tick, stop_line }
import ./units { cell, second }

// The pouch that she begins her first day with.
const float = Cash { counts: [4, 5, 2, 1, 0, 0] }

// The latest thing that the player should be told.
pub type News =
  | sold(order: Order, change: Cash, is_won_over: Bool)
  | no_change(order: Order, handoff: Handoff)
  | outrun(Handoff)

pub type Day {
  rng: Rng,
  pub readonly traffic: Traffic,
  pub readonly passengers: Passengers,
  pub readonly seller: Seller = Seller.new(),
  pub readonly till: Till,
  latest_news: News? = none,
}
  // Nothing about a sale changes while she's in the middle of one of its handoffs.
  claim if @seller.handing is some(handing) { is_as_begun(handing, @till, @passengers) }

  // Her hands are free at dusk, so the kiosk can't change a pouch that she's counting from.
  claim if @traffic.light is :dusk { @seller.handing is none }

  // Among callers, the book, expected regulars and those won over, one name means one passenger.
  claim has_distinct_names(@passengers, @till)

  // Whoever is in the book keeps their seat, so nobody else calls from it.
  claim every seat, _ in @till.tabs { @passengers.at(seat) is some(:served(_)) }

// Whether this is still the sale's next handoff, and the sale's mark is the one that she saw. She
// only ever counts out change that she has.
spec fn is_as_begun(handing: Handing, till: Till, passengers: Passengers) -> Bool {
  seat = handing.seat
  order = (till.tabs.get(seat)?.order else passengers.order_at(seat)) else return false
  handing.handoff == till.next_handoff(seat)
    and handing.was_marked == (till.change_for(seat, order) is none)
    and not (handing.handoff == :change and handing.was_marked)
}

pub fn Day.new(seed: Int) -> Day {
  var rng = random.new(seed)
  traffic = Traffic.new(edit rng)
  passengers = Passengers.new(edit rng)
  Day { rng, traffic, passengers, till: Till.new(float) }
}

pub fn Day.is_over(self) -> Bool { @traffic.light is :dusk }

// The number of customers who will look for her tomorrow.
pub fn Day.hearts(self) -> Size { @passengers.regulars.won_over.size }

pub fn Day.buy_coins(edit self) {
  require @is_over()

  // The kiosk neither gains her nor costs her a cedi.
  claim @till.held() == (old @till).held()
  claim @till.pouch == kiosk.count_out((old @till).pouch.value())

  // So a second visit changes nothing.
  claim @till.pouch == kiosk.count_out(@till.pouch.value())

  // Only the pouch changes, so whatever is set aside is still there.
  claim identical(@till.tabs, (old @till).tabs) and @till.takings == (old @till).takings
  claim @till.float == (old @till).float and @till.earlier_takings == (old @till).earlier_takings
  claim identical(self, Day { ..old self, till: @till })

  @till.buy_coins()
}

// Where a passenger was before the night.
spec fn last_night(place: Place) -> Place {
  if place is :expected(visit) { :won_over(visit) } else { place }
}

pub fn Day.next_morning(self, seed: Int) -> Day {
  require @is_over()

  // The night changes nothing: every piece and every entry in the book is there in the morning.
  claim result.till.pouch == @till.pouch and identical(result.till.tabs, @till.tabs)
  claim result.till.float == @till.float
  claim result.till.earlier_takings == @till.earlier_takings + @till.takings
  claim every seat, _ in @till.tabs {
    result.passengers.was_served_in_time(seat) == @passengers.was_served_in_time(seat)
  }

  // The morning's regulars are just those whom the report counted.
  claim identical(result.passengers.regulars.expected, @passengers.regulars.won_over)
  claim every seat: Seat { result.passengers.at(seat) is none or @till.tabs.has(seat) }

  claim result.traffic.light_number == 1 and result.traffic.light == :red(40 * second)
  claim result.till.takings == 0 and result.hearts() == 0 and result.passengers.regulars.kept == 0

  var rng = random.new(seed)
  traffic = Traffic.new(edit rng)
  passengers = @passengers.next_morning(@till, edit rng)
  till = @till.next_morning()
  prove every place: Place {
    name_in(passengers, till, place) is none
      or place is not :won_over(_)
        and name_in(passengers, till, place) == name_in(@passengers, @till, last_night(place))
  }

  Day { rng, traffic, passengers, till }
}

// A passenger who wants her at their window, to begin an exchange or to finish one.
pub data Call { seat: Seat, position: Int, speed: Int, order: Order, handoff: Handoff }

pub fn Day.call_at(self, seat: Seat) -> Call? {
  // Whoever is in the book calls for her whenever their bus is on the road.
  claim if @till.tabs.get(seat) is some(tab)
      and @traffic.buses.any(other => other.route == seat.route) {
    result is some(call) and call.seat == seat and call.order == tab.order and call.handoff != :bag
  }

  bus = try @traffic.bus(seat.route)
  order = try (@till.tabs.get(seat)?.order else @passengers.order_at(seat))
  Call {
    seat,
    position: bus.position(seat),
    speed: bus.speed,
    order,
    handoff: @till.next_handoff(seat),
  }
}

// From the front of the queue to the back.
pub fn Day.calls(self) -> List<Call> { @traffic.seats_at_curb().filter_map(seat => @call_at(seat)) }

// The calls that she may still answer. Others go on waving as their bus crosses the junction.
pub fn Day.answerable_calls(self) -> List<Call> {
  @calls().filter(call => can_get_to(call.position))
}

pub fn Day.is_marked(self, call: Call) -> Bool {
  // A call is marked just if no choice of her pieces comes to its change.
  claim result == every way: Cash {
    not @till.within_reach(call.seat).holds(way)
      or way.value() != call.order.payment.value() - call.order.bags * bag_price
  }

  @till.change_for(call.seat, call.order) is none
}

// The call that she's at, or on her way to.
pub fn Day.chosen_call(self) -> Call? { @call_at(try @seller.chosen_seat()) }

// The call that her hands are busy with, or else the one that she has chosen.
pub fn Day.current_call(self) -> Call? {
  if @seller.handing is some(handing) { @call_at(handing.seat) } else { @chosen_call() }
}

// A refusal says what to do next, so it's news only while its caller would get the next press.
pub fn Day.news(self) -> News? {
  some(:no_change(order, handoff)) = @latest_news else return @latest_news
  call = try @chosen_call()
  if call.order == order and call.handoff == handoff and @is_marked(call) {
    @latest_news
  } else {
    none
  }
}

// Sends her to the next caller that way, beyond the one that she has chosen. If there's none, she
// jogs a little way, but one key too many doesn't take her from a caller while the light is red.
pub fn Day.head(edit self, direction: Direction) {
  claim identical(@till, old @till) and @seller.handing == (old @seller).handing
  claim @seller.requests.is_empty() or @seller.requests == (old @seller).requests

  // She's never sent after a window that has crossed the line.
  claim if @seller.chosen_seat() is some(seat) and (old @seller).chosen_seat() != seat {
    @traffic.position(seat) is some(position) and position <= stop_line
  }

  from = @chosen_call()?.position else @seller.position
  beyond = @answerable_calls().filter(call => (call.position - from) * direction.sign > 0)
  if beyond.min_by(call => call.position * direction.sign) is some(next) {
    @seller.choose(:window(next.seat))
  } else if @chosen_call() is none or @traffic.light is :green {
    @seller.take_stride(direction)
  }
}

// Queues the next handoff with the caller that she has chosen, or else one who's within reach. If
// she's still jogging or has her hands full, she begins it as soon as she can.
pub fn Day.request_handoff(edit self, request: Request) {
  claim identical(@till, old @till) and @seller.handing == (old @seller).handing
  claim @seller.requests.items() == (old @seller).requests.items() + [request]
    or (old self).chosen_call() is none and @seller.requests == (old @seller).requests

  nearby = @calls().first_where(call => @seller.can_reach(call.position))
  call = (@chosen_call() else nearby) else return
  @seller.goal = :window(call.seat)
  @seller.requests.push_back(request)
}

// Whether this seat's bus is on the road, and she's within three cells of its window.
spec fn Day.is_at(self, seat: Seat) -> Bool {
  @traffic.bus(seat.route) is some(bus)
    and -3 * cell <= bus.position(seat) - @seller.position <= 3 * cell
}

spec fn is_nobody_renamed(before: Day, after: Day) -> Bool {
  every seat: Seat {
    if name_at(before.passengers, before.till, seat) is some(name)
        and name_at(after.passengers, after.till, seat) is some(later_name) {
      later_name == name
    }
  }
}

spec fn has_won_only_at_finish(before: Day, after: Day) -> Bool {
  every visit: Visit {
    if after.passengers.regulars.won_over.get(visit)
        != before.passengers.regulars.won_over.get(visit) {
      visit.light_number == after.traffic.light_number
        and before.till.tabs.get(visit.seat) is some(tab)
        and not after.till.tabs.has(visit.seat)
        and after.passengers.regulars.won_over.get(visit) is some(regular)
        and regular.name == tab.order.name
        and regular.bags == min(tab.order.bags + 1, 3)
    }
  }
}

// A finished exchange adds its customer to tomorrow's just if they were won over.
spec fn has_won_as_settled(before: Day, after: Day) -> Bool {
  every seat, tab in before.till.tabs {
    visit = Visit { seat, light_number: after.traffic.light_number }
    if before.passengers.was_served_in_time(seat) and not after.till.tabs.has(seat) {
      after.passengers.regulars.won_over.get(visit)?.name == tab.order.name
    } else {
      after.passengers.regulars.won_over.get(visit)
        == before.passengers.regulars.won_over.get(visit)
    }
  }
}

// The count of those kept goes up by one as a regular gets their bag, and at no other time.
spec fn has_counted_kept(before: Day, after: Day, seat: Seat?) -> Bool {
  is_kept = seat is some(served)
    and before.passengers.at(served) is some(:regular(_))
    and after.till.tabs.has(served)
  after.passengers.regulars.kept == before.passengers.regulars.kept + if is_kept { 1 } else { 0 }
}

pub fn Day.tick(edit self) {
  // Nothing in the book changes unless she's at that window, so a debt outlasts its bus's absence.
  claim every seat: Seat {
    @till.tabs.get(seat) == (old @till).tabs.get(seat) or @is_at(seat)
  }

  // Nor does any money move, except in a handoff that changes the book.
  claim identical(@till, old @till)
    or (old @seller).handing is some(handing)
      and @till.tabs.get(handing.seat) != (old @till).tabs.get(handing.seat)
      and has_same_other_tabs(old @till, @till, handing.seat)

  // A sale goes bag, bill, change, one handoff at a time.
  claim every seat: Seat {
    @till.tabs.get(seat) == (old @till).tabs.get(seat) or is_one_handoff(old @till, @till, seat)
  }

  // Nobody's name changes while they're calling or in the book.
  claim is_nobody_renamed(old self, self)

  // Each regular calls at their own light and window or is put off, and nobody else is a regular.
  claim has_met_regulars(old @passengers, @passengers, @traffic)

  // No regular is lost while a stop is left for them.
  claim is_no_regular_dropped(old @passengers, @passengers)

  // A regular is counted as kept once, on the day that their bag goes up.
  claim has_counted_kept(old self, self, (old @seller).handing?.seat)

  // A customer is won over only as their exchange is finished, for that light and that window.
  claim has_won_only_at_finish(old self, self)

  // Whether they will be is settled as their bag goes up, by their heart or their ★.
  claim every seat: Seat {
    if @till.tabs.has(seat) and not (old @till).tabs.has(seat) {
      @passengers.was_served_in_time(seat) == (old @passengers).has_heart_or_star(seat)
    }
  }

  // A heart doesn't come or go while the bag is on its way, so it's the one that she began with.
  claim if (old @seller).handing is some(handing)
      and @traffic.bus(handing.seat.route) is not none
      and not @till.tabs.has(handing.seat) {
    @passengers.at(handing.seat) == (old @passengers).at(handing.seat)
  }

  // Once they're in the book, no delay wins or loses them.
  claim every seat, _ in (old @till).tabs {
    @passengers.was_served_in_time(seat) == (old @passengers).was_served_in_time(seat)
  }

  claim has_won_as_settled(old self, self)

  claim @till.float == (old @till).float and @till.earlier_takings == (old @till).earlier_takings
  claim is_next_tick(old @traffic, @traffic)

  // A debt stays as it is until she hands over that much.
  claim every seat, tab in (old @till).tabs {
    if tab.is_paid and @till.tabs.get(seat) != some(tab) {
      not @till.tabs.has(seat)
        and @till.pouch.value() == (old @till).pouch.value() + tab.set_aside.value() - tab.debt()
    }
  }

  // A sale has its change set aside just if it wasn't marked as she began to pass up the bag.
  claim every seat: Seat {
    if @till.tabs.has(seat) and not (old @till).tabs.has(seat) {
      (old @seller).handing is some(handing)
        and handing.seat == seat
        and handing.handoff == :bag
        and @till.is_covered(seat) == not handing.was_marked
    }
  }

  // That change stays set aside until the sale leaves the book, whoever else she serves.
  claim every seat: Seat {
    if (old @till).is_covered(seat) { @till.is_covered(seat) or not @till.tabs.has(seat) }
  }

  // A marked sale starts only if that's what the player asked for next.
  claim if @seller.is_selling_on_credit() {
    (old @seller).is_selling_on_credit() and @seller.handing?.seat == (old @seller).handing?.seat
      or (old @seller).requests.first() == :even_if_marked
  }

  // If her hands are free and she's at the window, an unmarked sale that was asked for goes ahead.
  claim if (old @seller).handing is none
      and not (old @seller).requests.is_empty()
      and (old @seller).chosen_seat() is some(seat)
      and @call_at(seat) is some(call)
      and @is_at(seat)
      and not @is_marked(call) {
    @seller.handing is some(handing) and handing.seat == seat
  }

  // Requests are used up or dropped, and never made up.
  claim @seller.requests.is_empty()
    or @seller.requests == (old @seller).requests
    or @seller.requests.items() == (old @seller).requests.items()[1..]

  @traffic.tick(edit @rng)
  @passengers.tick(@traffic, @till, @seller.handing?.seat, edit @rng)
  @seller.jog(@traffic)
  if @seller.handing.take() is some(handing) { @continue_handoff(handing) }
  prove if @seller.is_selling_on_credit() {
    (old @seller).is_selling_on_credit() and @seller.handing?.seat == (old @seller).handing?.seat
  }

  if @seller.chosen_seat() is not none and @chosen_call() is none { @seller.choose(none) }
  @begin_handoff()
}

fn Day.begin_handoff(edit self) {
  // A sale that isn't marked is never refused.
  claim if (old @seller).handing is none
      and not (old @seller).requests.is_empty()
      and (old self).chosen_call() is some(call)
      and (old self).is_at(call.seat)
      and not (old self).is_marked(call) {
    @seller.handing is some(handing) and handing.seat == call.seat
  }

  claim if @seller.is_selling_on_credit() {
    @seller.handing == (old @seller).handing or (old @seller).requests.first() == :even_if_marked
  }

  if @seller.handing is not none { return }
  call = @chosen_call() else return
  if not @seller.can_reach(call.position) { return }

  request = @seller.requests.pop_front() else return
  change = @till.change_for(call.seat, call.order)
  if change is none and not can_do_without_change(call.handoff, request) {
    @latest_news = :no_change(call.order, call.handoff)
    @seller.requests.clear()
    return
  }

  @latest_news = none
  @seller.handing = Handing.new(call.seat, call.handoff, change)
}

table can_do_without_change(handoff: Handoff, request: Request) -> Bool {
  :bag    | :usual          => false
  :bag    | :even_if_marked => true
  :bill   | _               => true
  :change | _               => false
}

fn Day.continue_handoff(edit self, take handing: Handing) {
  proved require @seller.handing is none
  proved require @traffic.bus(handing.seat.route) is none
    or is_as_begun(handing, @till, @passengers)

  // These say what a handoff does, so that the proof of `tick` needn't look inside it.
  claim every seat: Seat {
    name_at(@passengers, @till, seat) is none
      or name_at(@passengers, @till, seat) == name_at(old @passengers, old @till, seat)
  }

  claim if @till.tabs.has(handing.seat) and not (old @till).tabs.has(handing.seat) {
    @passengers.was_served_in_time(handing.seat)
      == (old @passengers).has_heart_or_star(handing.seat)
  }

  claim has_won_only_at_finish(old self, self)
  claim has_won_as_settled(old self, self)
  claim has_counted_kept(old self, self, handing.seat)
  claim identical(@passengers.regulars.expected, (old @passengers).regulars.expected)
  claim every seat: Seat {
    @passengers.at(seat) == (old @passengers).at(seat)
      or seat == handing.seat
        and @till.tabs.has(seat)
        and not (old @till).tabs.has(seat)
        and @passengers.at(seat) is some(:served(_))
  }

  claim has_same_other_tabs(old @till, @till, handing.seat)
  claim identical(@till, old @till)
    or @is_at(handing.seat)
      and @till.tabs.get(handing.seat) != (old @till).tabs.get(handing.seat)
      and is_one_handoff(old @till, @till, handing.seat)

  claim if @till.tabs.has(handing.seat) {
    @till.is_covered(handing.seat)
      == if (old @till).tabs.has(handing.seat) {
        (old @till).is_covered(handing.seat)
      } else {
        not handing.was_marked
      }
  }

  claim if (old @till).tabs.get(handing.seat) is some(tab) and tab.is_paid {
    identical(@till, old @till)
      or @till.pouch.value() == (old @till).pouch.value() + tab.set_aside.value() - tab.debt()
  }

  if @call_at(handing.seat) is some(call) and @seller.can_reach(call.position) {
    handing.work_beside(call.speed)
    if handing.done < handing.work { @seller.handing = handing } else { @finish_handoff(call) }
  } else {
    @latest_news = :outrun(handing.handoff)
  }
}

fn Day.finish_handoff(edit self, call: Call) {
  proved require @seller.handing is none
  proved require name_at(@passengers, @till, call.seat) == call.order.name
  proved require @till.next_handoff(call.seat) != :change
    or @till.change_for(call.seat, @till.tabs[call.seat].order) is not none

  // Nobody else has this name, so it's free for tomorrow's regular once the exchange is finished.
  prove name_in(@passengers, @till, :seated(call.seat)) == call.order.name
  prove every place: Place {
    place == :seated(call.seat) or name_in(@passengers, @till, place) != call.order.name
  }

  match @till.next_handoff(call.seat) {
    :bag => {
      @till.pass_bag(call.seat, call.order)
      @passengers.serve(call.seat)
    }
    :bill => {
      @till.take_bill(call.seat)
      if not @till.tabs.has(call.seat) { @finish_sale(call, Cash {}) }
    }
    :change => {
      change = @till.give_change(call.seat)

      // The pouch can't have changed while she was counting.
      prove change is not none
      @finish_sale(call, change else never)
    }
  }
}

fn Day.finish_sale(edit self, call: Call, change: Cash) {
  proved require every place: Place { name_in(@passengers, @till, place) != call.order.name }

  @latest_news = :sold(call.order, change, @passengers.was_served_in_time(call.seat))
  @passengers.see_off(Visit { seat: call.seat, light_number: @traffic.light_number }, call.order)
  prove every place: Place {
    if place != :won_over(Visit { seat: call.seat, light_number: @traffic.light_number }) {
      name_in(@passengers, @till, place) == name_in(old @passengers, @till, place)
    }
  }
}
