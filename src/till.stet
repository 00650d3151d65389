// All of the seller's money, and her book of unfinished exchanges. Only the three handoffs and
// the kiosk move any money.
import ./cash { Cash, kinds }
import ./change { make_change }
import ./kiosk
import ./routes { Seat }

pub const bag_price = 3
pub const most_bags = 3

pub type Bags = Int where 1 <= it <= most_bags

// What a passenger wants, and the money that they hold up for it.
pub data Order { name: Text, bags: Bags, payment: Cash } where payment.value() >= bags * bag_price

pub fn Order.cost(self) -> Size { @bags * bag_price }
pub fn Order.change_due(self) -> Size { @payment.value() - @cost() }

// An exchange that's unfinished: the passenger has their chips, and either the bill or the change
// has yet to be handed over. Its change is set aside as the bag goes up, so that no other sale can
// spend it. That's empty if the pouch couldn't make it.
pub data Tab { order: Order, is_paid: Bool, set_aside: Cash }

// What she owes this passenger.
pub fn Tab.debt(self) -> Size {
  if @is_paid { @order.change_due() } else { 0 }
}

pub type Handoff = bag | bill | change

pub type Till {
  pub readonly float: Int,                 // What she began the first day with.
  pub readonly earlier_takings: Size = 0,  // The takings of all the days before this one.
  pub readonly takings: Size = 0,          // The price of every bag that's been paid for today.
  pub readonly pouch: Cash,
  pub readonly tabs: Map<Seat, Tab> = Map(),
}
  // No money appears or vanishes.
  claim @pouch.value() + @tabs.values().sum(tab => tab.set_aside.value())
    == @float + @earlier_takings + @takings + @tabs.values().sum(tab => tab.debt())

  // A passenger's change is set aside in full, or not at all.
  claim every _, tab in @tabs {
    tab.set_aside.value() == 0 or tab.set_aside.value() == tab.order.change_due()
  }

pub fn Till.new(pouch: Cash) -> Till { Till { float: pouch.value(), pouch } }

// Only the day's takings start again.
pub fn Till.next_morning(self) -> Till {
  claim result.pouch == @pouch and identical(result.tabs, @tabs) and result.float == @float
  claim result.takings == 0 and result.earlier_takings == @earlier_takings + @takings

  Till { ..self, earlier_takings: @total_takings(), takings: 0 }
}

// Change that's set aside doesn't go to the kiosk, since it's promised to its passenger.
pub fn Till.buy_coins(edit self) {
  claim @pouch.value() == (old @pouch).value()
  claim identical(self, Till { ..old self, pouch: @pouch })

  @pouch = kiosk.count_out(@pouch.value())
}

pub fn Till.total_takings(self) -> Size { @earlier_takings + @takings }

// All of the money that she has on her, including the change that's set aside.
pub fn Till.held(self) -> Int {
  claim result == @float + @earlier_takings + @takings + @tabs.values().sum(tab => tab.debt())

  @pouch.value() + @tabs.values().sum(tab => tab.set_aside.value())
}

pub fn Till.next_handoff(self, seat: Seat) -> Handoff {
  tab = @tabs.get(seat) else return :bag
  if tab.is_paid { :change } else { :bill }
}

// The money that this passenger's change can come from.
pub fn Till.within_reach(self, seat: Seat) -> Cash {
  claim every kind in 0..kinds {
    result.counts[kind] == @pouch.counts[kind] + (@tabs.get(seat)?.set_aside.counts[kind] else 0)
  }

  if @tabs.get(seat) is some(tab) { @pouch.plus(tab.set_aside) } else { @pouch }
}

// The change that this passenger would get now. If it's none, the sale is marked.
pub fn Till.change_for(self, seat: Seat, order: Order) -> Cash? {
  claim result == make_change(@within_reach(seat), order.payment.value() - order.bags * bag_price)

  make_change(@within_reach(seat), order.change_due())
}

// Whether this passenger's change is set aside in full.
pub spec fn Till.is_covered(self, seat: Seat) -> Bool {
  @tabs.get(seat) is some(tab) and tab.set_aside.value() == tab.order.change_due()
}

pub spec fn has_same_other_tabs(before: Till, after: Till, seat: Seat) -> Bool {
  every other: Seat {
    other == seat or after.tabs.get(other) == before.tabs.get(other)
  }
}

// Whether this passenger's exchange has moved on by just its next handoff. The takings grow only
// with the bill, and only exact money skips the change.
pub spec fn is_one_handoff(before: Till, after: Till, seat: Seat) -> Bool {
  earned = after.takings - before.takings
  match (before.tabs.get(seat), after.tabs.get(seat)) {
    (none, none) => false
    (none, some(tab)) => not tab.is_paid and earned == 0
    (some(tab), later) if not tab.is_paid => earned == tab.order.bags * bag_price
      and if tab.order.payment.value() == earned {
        later is none
      } else {
        later is some(paid) and paid.is_paid and paid.order == tab.order
      }
    (some(_), later) => later is none and earned == 0
  }
}

pub fn Till.pass_bag(edit self, seat: Seat, order: Order) {
  // A new sale never writes over an unfinished one.
  proved require not @tabs.has(seat)

  claim @tabs.get(seat) is some(tab) and tab.order == order and not tab.is_paid
  claim @is_covered(seat) == ((old self).change_for(seat, order) is not none)
  claim @takings == old @takings and has_same_other_tabs(old self, self, seat)

  // The pieces that are set aside are the very ones that left the pouch.
  claim every kind in 0..kinds {
    @pouch.counts[kind] + @tabs[seat].set_aside.counts[kind] == (old @pouch).counts[kind]
  }

  set_aside = @change_for(seat, order) else Cash {}
  @pouch = @pouch.minus(set_aside)
  @tabs[seat] = Tab { order, is_paid: false, set_aside }
}

// Exact money finishes the exchange.
pub fn Till.take_bill(edit self, seat: Seat) {
  proved require @tabs.get(seat) is some(unpaid) and not unpaid.is_paid

  claim if (old @tabs).get(seat) is some(tab) {
    @takings == old @takings + tab.order.cost()
      and if tab.order.change_due() == 0 {
        not @tabs.has(seat)
      } else {
        @tabs.get(seat) == some(Tab { ..tab, is_paid: true })
      }
  }

  claim has_same_other_tabs(old self, self, seat)

  // The pouch gains just the pieces that were held up, so a bill never turns into coins.
  claim if (old @tabs).get(seat) is some(tab) { @pouch == (old @pouch).plus(tab.order.payment) }

  tab = @tabs[seat]
  @pouch = @pouch.plus(tab.order.payment)
  @takings += tab.order.cost()
  if tab.order.change_due() == 0 {
    _ = @tabs.swap_remove(seat)
  } else {
    @tabs[seat] = Tab { ..tab, is_paid: true }
  }
}

// Returns the pieces that were handed over, or none if the change can't be made. It's worked out
// again here, since the pouch may have gained better pieces than those that were set aside.
pub fn Till.give_change(edit self, seat: Seat) -> Cash? {
  proved require @tabs.get(seat) is some(paid) and paid.is_paid

  claim if (old @tabs).get(seat) is some(tab) { result == (old self).change_for(seat, tab.order) }
  claim if (old self).is_covered(seat) { result is not none }

  // A debt leaves the book only when those very pieces leave the pouch.
  claim if result is some(change) {
    not @tabs.has(seat) and @pouch == (old self).within_reach(seat).minus(change)
  } else {
    identical(self, old self)
  }

  claim @takings == old @takings and has_same_other_tabs(old self, self, seat)

  change = try @change_for(seat, @tabs[seat].order)
  @pouch = @within_reach(seat).minus(change)
  _ = @tabs.swap_remove(seat)
  change
}
