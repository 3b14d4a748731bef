// Where things are in the scene. The crane's rail is at the top, then the wall, then the river.
import ./chalk { Line }
import ./geometry { Bounds }

pub const width = 1400.0
pub const height = 780.0
pub const wall_top = 62.0
pub const quay_top = 544.0
pub const waterline = 566.0

pub const whole_scene = Bounds { left: 0.0, top: 0.0, right: width, bottom: height }
const middle_of_scene = Bounds { ..whole_scene, left: 350.0, right: 1050.0 }

// The part of the scene to show. An upright screen gets just the middle, unless that would hide
// some of the drawing.
pub fn frame(is_upright: Bool, lines: [Line]) -> Bounds {
  fits = lines.all(line => line.points.all(point => middle_of_scene.has(point)))
  if is_upright and fits { middle_of_scene } else { whole_scene }
}

// The part of a frame that's painted as a wall, between the sky and the quay.
pub fn painted_wall_in(shown: Bounds) -> Bounds {
  Bounds { ..shown, top: wall_top, bottom: quay_top }
}

// The part of that wall that can be drawn on.
pub fn wall_in(shown: Bounds) -> Bounds {
  Bounds { left: shown.left + 24.0, top: 84.0, right: shown.right - 24.0, bottom: 534.0 }
}
