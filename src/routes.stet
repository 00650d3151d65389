// The buses that pass her corner, each named for where it goes.
import ./units { cell }

// `creep` is the speed at which its driver rolls forward in a queue.
pub table Route | sign: Str  | windows: Size | creep: Size {
  madina        | "Madina"   | 4             | 6
  kaneshie      | "Kaneshie" | 4             | 8
  circle        | "Circle"   | 3             | 20
  tema          | "Tema"     | 3             | 18
  lapaz         | "Lapaz"    | 4             | 14
  osu           | "Osu"      | 3             | 11
  achimota      | "Achimota" | 3             | 10
  dansoman      | "Dansoman" | 4             | 15
}

// Windows are numbered from the front of the bus.
pub data Seat { route: Route, window: Size }

const cab_length = 6 * cell
const window_spacing = 8 * cell

pub fn Route.length(self) -> Int { cab_length + @windows * window_spacing }

pub fn Route.seats(self) -> List<Seat> {
  List.filled_by(@windows, window => Seat { route: self, window })
}

// How far the middle of this window is from the front of its bus.
pub fn Seat.setback(self) -> Int { cab_length + @window * window_spacing + window_spacing / 2 }

// Each bus is caught by every second red light. They're numbered from 1.
pub fn Route.stops_at(self, light_number: Int) -> Bool { (light_number + Int(self)) % 2 == 1 }

pub proof fn returns_two_lights_later(route: Route, light_number: Size) {
  claim route.stops_at(light_number + 2) == route.stops_at(light_number)
  claim route.stops_at(light_number + 1) != route.stops_at(light_number)
}
