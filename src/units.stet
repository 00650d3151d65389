// The game counts time in ticks, and distance along the road in hundredths of a screen cell. A
// speed is a distance for each tick, so 5 is one cell a second.

pub const second = 20
pub const cell = 100
