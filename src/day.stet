// One day at the roadside, a tick at a time.
import random { Rng }
import ./cash { Cash }
import ./passengers { Passengers }
import ./routes { Seat }
import ./till { Order, Till }
import ./traffic { Traffic }

const morning_pouch = Cash { counts: [4, 5, 2, 1, 0, 0] }

pub type Day {
  rng: Rng,
  pub readonly traffic: Traffic,
  pub readonly passengers: Passengers,
  pub readonly till: Till,
}

pub fn Day.new(seed: Int) -> Day {
  var rng = random.new(seed)
  traffic = Traffic.new(edit rng)
  passengers = Passengers.new(edit rng)
  Day { rng, traffic, passengers, till: Till.new(morning_pouch) }
}

pub fn Day.is_over(self) -> Bool { @traffic.light is :dusk }

// A passenger who wants her at their window.
pub data Call { seat: Seat, position: Int, order: Order }

pub fn Day.call_at(self, seat: Seat) -> Call? {
  position = try @traffic.position(seat)
  some(:calling(order, _)) = @passengers.at(seat) else return none
  Call { seat, position, order }
}

// From the front of the queue to the back.
pub fn Day.calls(self) -> List<Call> { @traffic.seats_at_curb().filter_map(seat => @call_at(seat)) }

pub fn Day.is_marked(self, call: Call) -> Bool { @till.change_for(call.seat, call.order) is none }

pub fn Day.tick(edit self) {
  @traffic.tick(edit @rng)
  @passengers.tick(@traffic, edit @rng)
}
