// One day at the roadside, a tick at a time.
import random { Rng }
import ./cash { Cash }
import ./passengers { Passengers }
import ./routes { Seat }
import ./seller { Direction, Seller }
import ./till { Order, Till }
import ./traffic { Traffic }

const morning_pouch = Cash { counts: [4, 5, 2, 1, 0, 0] }

pub type Day {
  rng: Rng,
  pub readonly traffic: Traffic,
  pub readonly passengers: Passengers,
  pub readonly seller: Seller = Seller.new(),
  pub readonly till: Till,
}

pub fn Day.new(seed: Int) -> Day {
  var rng = random.new(seed)
  traffic = Traffic.new(edit rng)
  passengers = Passengers.new(edit rng)
  Day { rng, traffic, passengers, till: Till.new(morning_pouch) }
}

pub fn Day.is_over(self) -> Bool { @traffic.light is :dusk }

// A passenger who wants her at their window.
pub data Call { seat: Seat, position: Int, order: Order }

pub fn Day.call_at(self, seat: Seat) -> Call? {
  position = try @traffic.position(seat)
  some(:calling(order, _)) = @passengers.at(seat) else return none
  Call { seat, position, order }
}

// From the front of the queue to the back.
pub fn Day.calls(self) -> List<Call> { @traffic.seats_at_curb().filter_map(seat => @call_at(seat)) }

pub fn Day.is_marked(self, call: Call) -> Bool { @till.change_for(call.seat, call.order) is none }

// The call that she's at, or on her way to.
pub fn Day.chosen_call(self) -> Call? { @call_at(try @seller.chosen_seat()) }

// Sends her to the next caller that way, beyond the one that she has chosen. If there's none, she
// jogs a little way, but one key too many doesn't take her from a caller while the light is red.
pub fn Day.head(edit self, direction: Direction) {
  from = @chosen_call()?.position else @seller.position
  beyond = @calls().filter(call => (call.position - from) * direction.sign > 0)
  if beyond.min_by(call => call.position * direction.sign) is some(next) {
    @seller.goal = :window(next.seat)
  } else if @chosen_call() is none or @traffic.light is :green {
    @seller.take_stride(direction)
  }
}

pub fn Day.tick(edit self) {
  @traffic.tick(edit @rng)
  @passengers.tick(@traffic, edit @rng)
  if @seller.chosen_seat() is some(seat) and @call_at(seat) is none { @seller.goal = none }
  @seller.jog_toward(@seller.destination(@traffic))
}
