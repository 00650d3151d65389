// The light, and the queue of buses in front of it. They drive toward larger positions.
import random { Rng }
import ./routes { Route, Seat }
import ./units { cell, second }

pub const lights_in_a_day = 6
pub const red_ticks = 40 * second

pub const stop_line = 200 * cell
pub const road_end = stop_line + 14 * cell

const bumper_gap = 2 * cell
const slowest_arrival = 20
const fastest_arrival = 350

// A green lasts until the road is clear, and dusk follows the last one.
pub type Light = red(ticks_left: Int) | green | dusk

pub type Motion =
  | arriving(halt: Int)
  | resting(ticks: Int)
  | creeping(ticks: Int)
  | revving(ticks: Int)
  | pulling_away

pub data Bus { route: Route, front: Int, motion: Motion, speed: Int = 0 }

pub fn Bus.tail(self) -> Int { @front - @route.length() }

pub fn Bus.position(self, seat: Seat) -> Int { @front - seat.setback() }

pub type Traffic {
  pub readonly light_number: Int,
  pub readonly light: Light,
  pub readonly buses: List<Bus>,  // The first is the nearest to the light.
}
  claim 1 <= @light_number <= 6

  // The road is clear at dusk.
  claim if @light is :dusk { @buses.is_empty() }

  // No bus crosses the line in a red.
  claim if @light is :red(_) {
    every bus in @buses { bus.front <= stop_line }
  }

  // Every bus that's due at a red is there for all of it.
  claim if @light is :red(_) {
    every route: Route {
      if route.stops_at(@light_number) {
        any bus in @buses { bus.route == route }
      }
    }
  }

pub fn Traffic.new(edit rng: Rng) -> Traffic {
  claim result.light_number == 1 and result.light == :red(40 * second)

  red_light(1, edit rng)
}

// The buses roll in from off the road, in a new order, and halt with room to creep into.
fn red_light(light_number: Int, edit rng: Rng) -> Traffic {
  proved require 1 <= light_number <= lights_in_a_day

  var routes = Route.all.filter(route => route.stops_at(light_number))
  prove every route: Route { Route.all.has(route) }
  prove every route: Route {
    if route.stops_at(light_number) { routes.has(route) }
  }

  rng.shuffle(edit routes)
  prove every route: Route {
    if route.stops_at(light_number) { routes.has(route) }
  }

  var buses = List<Bus>(), halt = stop_line - rng.between(22, 28) * cell
  for place, route in routes {
    // There's a bus for each route so far.
    invariant buses.size == place and every at in 0..place { buses[at].route == routes[at] }

    buses.push(Bus { route, front: halt - stop_line, motion: :arriving(halt) })
    halt -= route.length() + rng.between(7, 12) * cell
  }

  prove every route in routes {
    any bus in buses { bus.route == route }
  }

  Traffic { light_number, light: :red(red_ticks), buses }
}

pub fn Traffic.bus(self, route: Route) -> Bus? { @buses.first_where(bus => bus.route == route) }

// This is none while the seat's bus is away.
pub fn Traffic.position(self, seat: Seat) -> Int? {
  @bus(seat.route).map(bus => bus.position(seat))
}

// The windows of the buses that have finished rolling in, from the front of the queue to the back.
pub fn Traffic.seats_at_curb(self) -> List<Seat> {
  claim every seat in result { @bus(seat.route) is not none }

  @buses.filter(bus => bus.motion is not :arriving(_)).flat_map(bus => bus.route.seats())
}

// The number of the next light that this bus will stop at, if there's one today.
pub fn Traffic.next_light_for(self, route: Route) -> Int? {
  claim if result is some(number) { @light_number < number <= 6 and route.stops_at(number) }
  claim every later in @light_number + 1..7 {
    if route.stops_at(later) { result is some(number) and number <= later }
  }

  next = @light_number + (if route.stops_at(@light_number) { 2 } else { 1 })
  if next <= lights_in_a_day { next } else { none }
}

// A red counts down from forty seconds, a tick at a time. No light is skipped, and dusk comes only
// after the sixth green.
pub spec fn is_next_tick(before: Traffic, after: Traffic) -> Bool {
  if after.light_number != before.light_number {
    return before.light is :green
      and after.light_number == before.light_number + 1
      and after.light == :red(40 * second)
  }

  match before.light {
    :red(ticks_left) if ticks_left > 1 => after.light is :red(left) and left == ticks_left - 1
    :red(_) => after.light is :green
    :green => after.light is :green or after.light is :dusk and before.light_number == 6
    :dusk => after.light is :dusk
  }
}

pub fn Traffic.tick(edit self, edit rng: Rng) {
  claim is_next_tick(old self, self)

  @move_buses(edit rng)
  match @light {
    :red(ticks_left) if ticks_left > 1 => @light = :red(ticks_left - 1)
    :red(_) => @turn_green()
    :green if not @buses.is_empty() => {}
    :green if @light_number < lights_in_a_day => self = red_light(@light_number + 1, edit rng)
    :green | :dusk => @light = :dusk
  }
}

// Each driver moves off a little after the one in front.
fn Traffic.turn_green(edit self) {
  @light = :green
  for place, edit bus in @buses { bus.motion = :revving((place + 1) * second / 2) }
}

fn Traffic.move_buses(edit self, edit rng: Rng) {
  var limit: Int? = if @light is :red(_) { stop_line } else { none }
  for edit bus in @buses {
    wanted = bus.wanted_speed()
    bus.speed = if limit is some(furthest) { min(wanted, furthest - bus.front) } else { wanted }
    bus.front += bus.speed
    bus.motion = bus.next_motion(edit rng)
    limit = bus.tail() - bumper_gap
  }

  @buses.retain(bus => bus.tail() < road_end)
}

fn Bus.wanted_speed(self) -> Int {
  match @motion {
    :arriving(halt) => ((halt - @front) / 8).clamp(slowest_arrival, fastest_arrival)
    :resting(_) | :revving(_) => 0
    :creeping(_) => @route.creep
    :pulling_away => @speed + 1 + @speed / 25
  }
}

fn Bus.next_motion(self, edit rng: Rng) -> Motion {
  match @motion {
    :arriving(halt) if @front < halt => @motion
    :resting(ticks) if ticks > 1 => :resting(ticks - 1)
    :creeping(ticks) if ticks > 1 => :creeping(ticks - 1)
    :revving(ticks) if ticks > 1 => :revving(ticks - 1)
    :arriving(_) | :creeping(_) => :resting(rng.between(2 * second, 6 * second))
    :resting(_) => :creeping(rng.between(2 * second, 4 * second))
    :revving(_) | :pulling_away => :pulling_away
  }
}
