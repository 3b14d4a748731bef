// Where things are in the scene. The crane's rail is at the top, then the wall, then the river.
import ./geometry { Bounds }

pub const width = 1400.0
pub const height = 780.0
pub const waterline = 566.0

// The part that can be drawn on.
pub const wall = Bounds { left: 30.0, top: 84.0, right: width - 30.0, bottom: 534.0 }
