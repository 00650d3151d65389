// Who is at each window. Each window calls at most once at each light.
import random { Rng }
import ./names { Names, Place, has_distinct_names, has_name_followed_regular, name_in }
import ./offers
import ./regulars {
  Regular, Regulars, Visit, expected_after_stop, has_met_regulars, is_no_regular_dropped,
}
import ./routes { Seat }
import ./till { Order, Till }
import ./traffic { Traffic }
import ./units { second }

pub const patience = 16 * second

// A stranger's heart shows until they've waited this long.
pub const prompt_ticks = patience / 2

// How long a quiet window takes to call, on average.
const quiet_ticks = 14 * second

// A bag is `in_time` if it started up while a heart or a ★ showed. Its buyer is won over only once
// the exchange is finished, which may be never.
pub type Timing = late | in_time

pub type Passenger =
  | calling(order: Order, waited: Int)
  | given_up
  // A regular who's calling. They wait until their bus leaves.
  | regular(Order)
  // They have their chips, though the till may still have a tab for them.
  | served(Timing)

// What they're calling for, if they have yet to get their chips.
pub fn Passenger.order(self) -> Order? {
  match self {
    :calling(order, _) | :regular(order) => order
    :given_up | :served(_) => none
  }
}

pub type Passengers {
  by_seat: Map<Seat, Passenger> = Map(),
  pub readonly regulars: Regulars = Regulars.new(),
  names: Names,
}

pub fn Passengers.new(edit rng: Rng) -> Passengers { Passengers { names: Names.new(edit rng) } }

// Those in the book keep their seats overnight, and those who were won over become regulars.
pub fn Passengers.next_morning(self, till: Till, edit rng: Rng) -> Passengers {
  claim identical(result.regulars.expected, @regulars.won_over)
    and result.regulars.won_over.is_empty()
  claim every seat: Seat {
    if not till.tabs.has(seat) { result.at(seat) is none }
  }

  claim every seat: Seat {
    if till.tabs.has(seat) and @at(seat) is some(:served(_)) {
      result.at(seat) is some(:served(_))
        and result.was_served_in_time(seat) == @was_served_in_time(seat)
    }
  }

  var morning = Passengers {
    ..Passengers.new(edit rng),
    by_seat: @by_seat,
    regulars: @regulars.next_morning(),
  }

  morning.by_seat.retain((seat, _) => till.tabs.has(seat))
  morning
}

// This is none for a passenger who hasn't called.
pub fn Passengers.at(self, seat: Seat) -> Passenger? { @by_seat.get(seat) }

pub fn Passengers.order_at(self, seat: Seat) -> Order? { (try @at(seat)).order() }

pub spec fn Passengers.is_calling(self, seat: Seat, regular: Regular) -> Bool {
  @at(seat) is some(:regular(order)) and order.name == regular.name and order.bags == regular.bags
}

pub spec fn Passengers.has_heart_or_star(self, seat: Seat) -> Bool {
  @at(seat) is some(:regular(_)) or @at(seat) is some(:calling(_, waited)) and waited < 8 * second
}

pub fn Passengers.serve(edit self, seat: Seat) {
  if @at(seat) is some(:regular(_)) { @regulars.count_as_kept() }
  timing: Timing = match @at(seat) {
    some(:regular(_)) => :in_time
    some(:calling(_, waited)) if waited < prompt_ticks => :in_time
    else => :late
  }

  @by_seat[seat] = :served(timing)
}

pub fn Passengers.was_served_in_time(self, seat: Seat) -> Bool {
  @at(seat) is some(:served(:in_time))
}

// Call this as an exchange is finished.
pub fn Passengers.see_off(edit self, visit: Visit, order: Order) {
  if @was_served_in_time(visit.seat) { @regulars.win_over(visit, order) }
}

// Nobody gives up while she's `attending` to them, and a passenger with a tab keeps their seat.
pub fn Passengers.tick(edit self, traffic: Traffic, till: Till, attending: Seat?, edit rng: Rng) {
  claim if attending is some(seat)
      and traffic.bus(seat.route) is not none
      and (old self).order_at(seat) is not none {
    @at(seat) == (old self).at(seat)
  }

  claim if has_distinct_names(old self, till) { has_distinct_names(self, till) }
  claim every seat: Seat {
    if till.tabs.has(seat) and (old self).at(seat) is some(:served(_)) {
      @at(seat) == (old self).at(seat)
    }
  }

  claim every seat: Seat {
    if (old self).order_at(seat) is some(order) {
      @order_at(seat) == order or @order_at(seat) is none
    }
  }

  claim has_met_regulars(old self, self, traffic)
  claim is_no_regular_dropped(old self, self)
  claim identical(@regulars.won_over, (old @regulars).won_over)

  @pass_time(traffic, till, attending)
  if traffic.light is not :red(_) { return }
  spec before = self
  seats = traffic.seats_at_curb()
  for done, seat in seats {
    invariant if has_distinct_names(old self, till) { has_distinct_names(self, till) }
    invariant identical(@regulars.won_over, before.regulars.won_over)
    invariant every visit: Visit {
      @regulars.expected.get(visit)
        == if seats[..done].has(visit.seat) {
          expected_after_stop(before, visit, traffic.light_number)
        } else {
          before.regulars.expected.get(visit)
        }
    }

    invariant every other: Seat {
      due = before.regulars.expected.get(Visit { seat: other, light_number: traffic.light_number })
      if before.at(other) is not none or not seats[..done].has(other) {
        @at(other) == before.at(other)
      } else if due is some(regular) {
        @is_calling(other, regular)
      } else {
        @at(other) is none or @at(other) is some(:calling(_, _))
      }
    }

    @invite_call(Visit { seat, light_number: traffic.light_number }, till, edit rng)
  }
}

fn Passengers.pass_time(edit self, traffic: Traffic, till: Till, attending: Seat?) {
  claim if has_distinct_names(old self, till) { has_distinct_names(self, till) }
  claim identical(self, Passengers { ..old self, by_seat: @by_seat })
  claim every seat: Seat {
    is_aboard = traffic.bus(seat.route) is not none or till.tabs.has(seat)
    match if is_aboard { (old self).at(seat) } else { none } {
      some(:calling(order, _)) if attending != seat =>
        @at(seat) is some(:given_up) or @at(seat) is some(:calling(same, _)) and same == order
      unchanged => @at(seat) == unchanged
    }
  }

  @by_seat.retain((seat, _) => traffic.bus(seat.route) is not none or till.tabs.has(seat))
  for seat, edit passenger in @by_seat {
    if passenger is :calling(order, waited) and attending != seat {
      passenger = if waited + 1 < patience { :calling(order, waited + 1) } else { :given_up }
    }
  }
}

// A regular calls as their bus rolls in, and is put off if someone else holds the window. A
// stranger may call from any window that's free.
fn Passengers.invite_call(edit self, visit: Visit, till: Till, edit rng: Rng) {
  claim if has_distinct_names(old self, till) { has_distinct_names(self, till) }
  claim identical(@regulars.won_over, (old @regulars).won_over)
  claim every other: Visit {
    @regulars.expected.get(other)
      == if other.seat == visit.seat {
        expected_after_stop(old self, other, visit.light_number)
      } else {
        (old @regulars).expected.get(other)
      }
  }

  claim every seat: Seat {
    if seat != visit.seat or (old self).at(seat) is not none { @at(seat) == (old self).at(seat) }
  }

  claim if (old self).at(visit.seat) is none {
    if (old @regulars).expected.get(visit) is some(regular) {
      @is_calling(visit.seat, regular)
    } else {
      @at(visit.seat) is none or @at(visit.seat) is some(:calling(_, _))
    }
  }

  if @by_seat.has(visit.seat) {
    @regulars.put_off(visit)
  } else if @regulars.take_due(visit) is some(regular) {
    @by_seat[visit.seat] = :regular(offers.draw_order_for(regular.name, regular.bags, edit rng))
  } else if rng.below(quiet_ticks) == 0 {
    @by_seat[visit.seat] = :calling(@draw_strangers_order(till, edit rng), 0)
  }

  prove if (old @regulars).expected.has(visit) {
    has_name_followed_regular(old self, self, till, visit)
  }
}

fn Passengers.draw_strangers_order(edit self, till: Till, edit rng: Rng) -> Order {
  claim every place: Place { name_in(self, till, place) != result.name }
  claim identical(self, Passengers { ..old self, names: @names })

  offers.draw_order(@names.next_free(@by_seat, @regulars, till), edit rng)
}
