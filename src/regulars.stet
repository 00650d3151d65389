// When and where each regular is due, today and tomorrow.
import ./passengers { Passengers }
import ./routes { Seat }
import ./till { Bags, Order, most_bags }
import ./traffic { Traffic, lights_in_a_day }

// A window, at one of the day's lights.
pub data Visit { seat: Seat, light_number: Int }

// A customer who will look for her, and the bags that they'll want.
pub data Regular { name: Text, bags: Bags }

pub type Regulars {
  pub readonly expected: Map<Visit, Regular> = Map(),  // Today's, who are yet to roll in.
  pub readonly won_over: Map<Visit, Regular> = Map(),  // Tomorrow's.
  pub readonly kept: Size = 0,                         // How many of today's have had their bag.
}

pub fn Regulars.new() -> Regulars { Regulars {} }

pub fn Regulars.next_morning(self) -> Regulars { Regulars { expected: @won_over } }

// They'll be back tomorrow at the same light and window, for one bag more.
pub fn Regulars.win_over(edit self, visit: Visit, order: Order) {
  @won_over[visit] = Regular { name: order.name, bags: min(order.bags + 1, most_bags) }
}

pub fn Regulars.count_as_kept(edit self) { @kept += 1 }

// Returns whoever is due at this visit, who is then no longer expected.
pub fn Regulars.take_due(edit self, visit: Visit) -> Regular? { @expected.swap_remove(visit) }

// Moves whoever is due at this visit to a later stop. If none is free, they're lost.
pub fn Regulars.put_off(edit self, visit: Visit) {
  regular = @take_due(visit) else return
  if @next_free_visit(visit) is some(later) { @expected[later] = regular }
}

// The bus's first later stop today at which no regular is due at this window.
fn Regulars.next_free_visit(self, visit: Visit) -> Visit? {
  claim every later: Visit {
    (result == later)
      == (later.seat == visit.seat and @is_first_free_visit(later, visit.light_number))
  }

  for light_number in visit.light_number + 1..lights_in_a_day + 1 {
    invariant every passed in visit.light_number + 1..light_number {
      if visit.seat.route.stops_at(passed) {
        @expected.has(Visit { ..visit, light_number: passed })
      }
    }

    later = Visit { ..visit, light_number }
    if visit.seat.route.stops_at(light_number) and not @expected.has(later) { return later }
  }

  none
}

// Whether this is its bus's first stop after that light with no regular due at its window.
pub spec fn Regulars.is_first_free_visit(self, visit: Visit, after_light: Int) -> Bool {
  seat = visit.seat
  after_light < visit.light_number <= 6
    and seat.route.stops_at(visit.light_number)
    and not @expected.has(visit)
    and every light_number in after_light + 1..visit.light_number {
      if seat.route.stops_at(light_number) { @expected.has(Visit { seat, light_number }) }
    }
}

spec fn is_due(visit: Visit, traffic: Traffic) -> Bool {
  traffic.light is :red(_)
    and traffic.light_number == visit.light_number
    and traffic.seats_at_curb().has(visit.seat)
}

// Who is due at this visit, once its bus has rolled in to that light. A regular whose window is
// held moves to the first free stop, and nobody else is added or moved.
pub spec fn expected_after_stop(before: Passengers, visit: Visit, light_number: Int) -> Regular? {
  regulars = before.regulars
  is_held = before.at(visit.seat) is not none
  if visit.light_number == light_number {
    none
  } else if is_held and regulars.is_first_free_visit(visit, light_number) {
    regulars.expected.get(Visit { ..visit, light_number })
  } else {
    regulars.expected.get(visit)
  }
}

pub spec fn has_met_regulars(before: Passengers, after: Passengers, traffic: Traffic) -> Bool {
  // A regular calls once their bus is at the curb at their own light, unless someone else holds the
  // window.
  is_nobody_missed = every visit, regular in before.regulars.expected {
    if is_due(visit, traffic) {
      after.is_calling(visit.seat, regular) or before.at(visit.seat) is not none
    }
  }

  is_rightly_expected = every visit: Visit {
    is_at_curb = traffic.light is :red(_) and traffic.seats_at_curb().has(visit.seat)
    after.regulars.expected.get(visit)
      == if is_at_curb {
        expected_after_stop(before, visit, traffic.light_number)
      } else {
        before.regulars.expected.get(visit)
      }
  }

  is_no_stranger_starred = every seat: Seat {
    if after.at(seat) is some(:regular(_)) and after.at(seat) != before.at(seat) {
      before.regulars.expected.get(Visit { seat, light_number: traffic.light_number })
          is some(regular)
        and after.is_calling(seat, regular)
    }
  }

  is_nobody_missed and is_rightly_expected and is_no_stranger_starred
}

// A regular who's due either calls, or is still expected at a later stop, unless their window is
// held and each of those stops was already another regular's.
pub spec fn is_no_regular_dropped(before: Passengers, after: Passengers) -> Bool {
  every visit, regular in before.regulars.expected {
    seat = visit.seat
    after.regulars.expected.get(visit) == regular
      or after.is_calling(seat, regular)
      or (any light_number in visit.light_number + 1..7 {
        after.regulars.expected.get(Visit { seat, light_number }) == regular
      })
      or before.at(seat) is not none and every light_number in visit.light_number + 1..7 {
        if seat.route.stops_at(light_number) {
          before.regulars.expected.has(Visit { seat, light_number })
        }
      }
  }
}
