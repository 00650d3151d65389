// The seller herself: where she is on the curb, and where she's going.
import ./routes { Seat }
import ./traffic { Traffic, stop_line }
import ./units { cell }

pub const jog_speed = 90
const stride = 8 * cell

// She stays on this side of the junction.
const curb_start = 3 * cell
const curb_end = stop_line - 3 * cell

// She keeps pace with a window as it moves.
pub type Goal = window(Seat) | spot(Int)

pub table Direction | sign: Int {
  back              | -1
  forward           | 1
}

pub type Seller {
  pub readonly position: Int = 130 * cell,
  pub readonly is_moving: Bool = false,
  pub goal: Goal? = none,
}

pub fn Seller.new() -> Seller { Seller {} }

pub fn Seller.chosen_seat(self) -> Seat? {
  if @goal is some(:window(seat)) { seat } else { none }
}

// Where she's heading, which is where she stands if she has nowhere to go.
pub fn Seller.destination(self, traffic: Traffic) -> Int {
  match @goal {
    some(:window(seat)) => traffic.position(seat) else @position
    some(:spot(position)) => position
    none => @position
  }
}

pub fn Seller.take_stride(edit self, direction: Direction) {
  @goal = :spot(@position + direction.sign * stride)
}

pub fn Seller.jog_toward(edit self, target: Int) {
  step = (target.clamp(curb_start, curb_end) - @position).clamp(-jog_speed, jog_speed)
  @position += step
  @is_moving = step != 0
}
