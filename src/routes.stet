// The buses that pass her corner, each named for where it goes.

pub table Route | sign: Str {
  madina        | "Madina"
  kaneshie      | "Kaneshie"
  circle        | "Circle"
  tema          | "Tema"
  lapaz         | "Lapaz"
  osu           | "Osu"
  achimota      | "Achimota"
  dansoman      | "Dansoman"
}

// Windows are numbered from the front of the bus.
pub data Seat { route: Route, window: Size }
