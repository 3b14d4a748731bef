// The arrow keys move a cursor in place of the pointer. Its line runs straight between corners.
import ./pointer
import ./rules/geometry { Point }
import ./rules/layout
import ./studio

pub var position: Point? = none
var corners: List<Point> = []

pub live trail: List<Point> = if @position is some(at) { @corners + [at] } else { [] }

// Where a click would land. That's where the cursor is, or else where the pointer is hovering.
pub live aim: Point? = if @trail is [at, ..] and pointer.is_tap(@trail) {
  at
} else {
  pointer.hover
}

pub fn move_by(offset: Point) {
  to = (@position else studio.wall.center()) + offset

  // It can go down into the river, unless it's drawing a line.
  can_leave_wall = @corners.is_empty() and to.y > studio.wall.bottom
  @position = (if can_leave_wall { studio.frame } else { studio.wall }).nearest_to(to)

  // It's as exact as a mouse, and takes over from one that's resting on the scene.
  pointer.set_device(:mouse)
  pointer.stop_hovering()
}

pub fn add_corner() {
  if @position is some(at) and at.y <= layout.waterline { @corners.push(at) }
}

// Ends the line and returns it. It's empty if the cursor is hidden.
pub fn finish() -> List<Point> {
  path = copy @trail
  abandon()
  path
}

pub fn abandon() { @corners = [] }
pub fn hide() { (@position, @corners) = (none, []) }

pub fn hide_if_idle() {
  if @corners.is_empty() { hide() }
}
