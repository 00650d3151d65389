// The seller herself: where she is on the curb, and where she's going.
import ./cash { Cash }
import ./routes { Seat }
import ./till { Handoff }
import ./traffic { Traffic, stop_line }
import ./units { cell }

pub const jog_speed = 90
const reach = 3 * cell
const stride = 8 * cell

// She stays on this side of the junction.
const curb_start = 3 * cell
const curb_end = stop_line - 3 * cell

// She keeps pace with a window as it moves.
pub type Goal = window(Seat) | spot(Int)

pub table Direction | sign: Int {
  back              | -1
  forward           | 1
}

// Either asks for the next handoff, but only `even_if_marked` starts a sale that can't be changed.
pub type Request = usual | even_if_marked

// A handoff that's under way. Nothing has changed hands until all of its work is done. `was_marked`
// is whether the sale was marked as she began it.
pub data Handing { seat: Seat, handoff: Handoff, was_marked: Bool, work: Int, done: Int = 0 }

// The work that she does in a tick beside a bus that's standing.
const full_effort = 100

// A handoff takes twice as long beside a bus that's rolling at this speed.
const awkward_speed = 20

// `change` is the sale's change, or none if it's marked.
pub fn Handing.new(seat: Seat, handoff: Handoff, change: Cash?) -> Handing {
  ticks = match handoff {
    :bag => 14
    :bill => 12
    :change => 6 + 7 * (change else Cash {}).size()
  }

  Handing { seat, handoff, was_marked: change is none, work: ticks * full_effort }
}

pub fn Handing.work_beside(edit self, bus_speed: Int) {
  @done += full_effort * awkward_speed / (awkward_speed + bus_speed)
}

pub type Seller {
  pub readonly position: Int = 130 * cell,
  pub readonly is_moving: Bool = false,
  pub goal: Goal? = none,
  pub handing: Handing? = none,
  // The handoffs that she's been asked to make at her goal, and has yet to begin.
  pub requests: Deque<Request> = Deque(),
}

pub fn Seller.new() -> Seller { Seller {} }

pub fn Seller.chosen_seat(self) -> Seat? {
  if @goal is some(:window(seat)) { seat } else { none }
}

// Whether she's passing up a bag for a sale that was marked.
pub spec fn Seller.is_selling_on_credit(self) -> Bool {
  @handing is some(handing) and handing.handoff == :bag and handing.was_marked
}

pub fn Seller.choose(edit self, goal: Goal?) {
  @goal = goal
  @requests.clear()
}

pub fn Seller.can_reach(self, position: Int) -> Bool { (position - @position).abs() <= reach }

// A window that has crossed the junction is out of her reach for good.
pub fn can_get_to(position: Int) -> Bool { position <= curb_end + reach }

// She finishes a handoff before she leaves for her goal.
fn Seller.destination(self, traffic: Traffic) -> Int {
  goal = if @handing is some(handing) { some(Goal.window(handing.seat)) } else { @goal }
  match goal {
    some(:window(seat)) => traffic.position(seat) else @position
    some(:spot(position)) => position
    none => @position
  }
}

pub fn Seller.take_stride(edit self, direction: Direction) {
  @choose(:spot(@position + direction.sign * stride))
}

pub fn Seller.jog(edit self, traffic: Traffic) {
  target = @destination(traffic).clamp(curb_start, curb_end)
  step = (target - @position).clamp(-jog_speed, jog_speed)
  @position += step
  @is_moving = step != 0
}
