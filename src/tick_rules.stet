// The rules that `Day.tick` claims, in the order that it claims them. Each compares the day before
// a tick with the day after it. `in_hand` is the handoff that she was making as the tick began.
import ./day { Day }
import ./names { name_at }
import ./regulars { Visit }
import ./routes { Seat }
import ./seller { Handing }
import ./till { has_same_other_tabs, is_one_handoff }

// A sale has its change set aside just if it wasn't marked as she began to pass up the bag.
pub spec fn change_is_set_aside_unless_marked(before: Day, after: Day, in_hand: Handing?) -> Bool {
  every seat: Seat {
    if is_new_in_book(before, after, seat) {
      in_hand is some(handing)
        and handing.seat == seat
        and handing.handoff == :bag
        and after.till.is_covered(handing.seat) == not handing.was_marked
    }
  }
}

// That stays so until the sale leaves the book, whoever else she serves.
pub spec fn change_stays_set_aside(before: Day, after: Day) -> Bool {
  every seat: Seat {
    if before.till.tabs.has(seat) and after.till.tabs.has(seat) {
      after.till.is_covered(seat) == before.till.is_covered(seat)
    }
  }
}

// If her hands are free and she's at the window, an unmarked sale that was requested goes ahead.
pub spec fn unmarked_sales_go_ahead(before: Day, after: Day) -> Bool {
  seat = before.seller.chosen_seat() else return true
  can_begin = before.seller.handing is none
    and not before.seller.requests.is_empty()
    and after.call_at(seat) is some(call)
    and after.is_at(seat)
    and not after.is_marked(call)
  not can_begin or after.seller.handing?.seat == seat
}

// A marked sale starts only if that's what the player requested next.
pub spec fn marked_sales_start_only_on_request(before: Day, after: Day) -> Bool {
  not after.seller.is_selling_on_credit()
    or before.seller.is_selling_on_credit()
      and after.seller.handing?.seat == before.seller.handing?.seat
    or before.seller.requests.first() == :even_if_marked
}

// Requests are only ever used up in turn, or dropped.
pub spec fn no_request_is_made_up(before: Day, after: Day) -> Bool {
  after.seller.requests.is_empty()
    or after.seller.requests == before.seller.requests
    or after.seller.requests.items() == before.seller.requests.items()[1..]
}

// A debt stays as it is until she hands over that much.
pub spec fn debts_stay_until_paid(before: Day, after: Day) -> Bool {
  every seat, tab in before.till.tabs {
    if tab.is_paid and after.till.tabs.get(seat) != some(tab) {
      not after.till.tabs.has(seat)
        and after.till.pouch.value()
          == before.till.pouch.value() + tab.set_aside.value() - tab.debt()
    }
  }
}

// `Till` claims that her money adds up. This stops a tick from making it so by rewriting the past.
pub spec fn float_and_past_takings_stay(before: Day, after: Day) -> Bool {
  after.till.float == before.till.float
    and after.till.earlier_takings == before.till.earlier_takings
}

pub spec fn sales_move_by_one_handoff(before: Day, after: Day) -> Bool {
  every seat: Seat {
    after.till.tabs.get(seat) == before.till.tabs.get(seat)
      or is_one_handoff(before.till, after.till, seat)
  }
}

// Nothing in the book changes unless she's at that window, so a debt outlasts its bus's absence.
pub spec fn book_changes_only_at_window(before: Day, after: Day) -> Bool {
  every seat: Seat {
    after.till.tabs.get(seat) == before.till.tabs.get(seat) or after.is_at(seat)
  }
}

// The till changes only with the handoff in her hands, which changes its own entry and no other.
pub spec fn money_moves_only_in_handoff(before: Day, after: Day, in_hand: Handing?) -> Bool {
  identical(after.till, before.till)
    or in_hand is some(handing)
      and after.till.tabs.get(handing.seat) != before.till.tabs.get(handing.seat)
      and has_same_other_tabs(before.till, after.till, handing.seat)
}

// Nobody's name changes while they're calling or in the book.
pub spec fn nobody_is_renamed(before: Day, after: Day) -> Bool {
  every seat: Seat {
    if name_at(before.passengers, before.till, seat) is some(name)
        and name_at(after.passengers, after.till, seat) is some(later_name) {
      later_name == name
    }
  }
}

// The count of those kept goes up by one as a regular gets their bag, and at no other time.
pub spec fn regulars_are_kept_by_bag(before: Day, after: Day, in_hand: Handing?) -> Bool {
  is_kept = in_hand is some(handing)
    and before.passengers.at(handing.seat) is some(:regular(_))
    and after.till.tabs.has(handing.seat)
  after.passengers.regulars.kept == before.passengers.regulars.kept + if is_kept { 1 } else { 0 }
}

// A heart doesn't come or go while the bag is on its way, so it's the one that she began with.
pub spec fn heart_waits_for_bag(before: Day, after: Day, in_hand: Handing?) -> Bool {
  seat = in_hand?.seat else return true
  is_on_its_way = after.traffic.bus(seat.route) is not none and not after.till.tabs.has(seat)
  not is_on_its_way or after.passengers.at(seat) == before.passengers.at(seat)
}

// As the bag arrives, that heart or a ★ settles whether it was in time.
pub spec fn timing_is_settled_by_bag(before: Day, after: Day) -> Bool {
  every seat: Seat {
    if is_new_in_book(before, after, seat) {
      after.passengers.was_served_in_time(seat) == before.passengers.has_heart_or_star(seat)
    }
  }
}

// Once they're in the book, no delay changes that.
pub spec fn timing_stays_settled(before: Day, after: Day) -> Bool {
  every seat, _ in before.till.tabs {
    after.passengers.was_served_in_time(seat) == before.passengers.was_served_in_time(seat)
  }
}

// As an exchange that was in time is finished, its customer becomes tomorrow's regular at that
// light and window, for one bag more. Nothing else changes tomorrow's regulars.
pub spec fn customers_are_won_at_finish(before: Day, after: Day) -> Bool {
  every visit: Visit {
    won = after.passengers.regulars.won_over.get(visit)
    if visit.light_number == after.traffic.light_number
        and before.till.tabs.get(visit.seat) is some(tab)
        and not after.till.tabs.has(visit.seat)
        and before.passengers.was_served_in_time(visit.seat) {
      won is some(regular)
        and regular.name == tab.order.name
        and regular.bags == min(tab.order.bags + 1, 3)
    } else {
      won == before.passengers.regulars.won_over.get(visit)
    }
  }
}

pub spec fn is_new_in_book(before: Day, after: Day, seat: Seat) -> Bool {
  after.till.tabs.has(seat) and not before.till.tabs.has(seat)
}
