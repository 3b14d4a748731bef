// The first half of a double click can close a dialog or a menu, and leave the scene under the
// second. Stet drops a second half that lands on another button, but the scene isn't a button.
import ./rules/geometry { Point }

// The second half begins within this long of the first, and within this many pixels.
pub const longest_gap = 500ms
const farthest = 48.0

// Where the last click outside the scene was, while it may yet get a second half.
var first_half: Point? = none

fn in_window(event: PointerEvent) -> Point { Point(event.client_x, event.client_y) }

pub action remember(event: PointerEvent) {
  restart if running

  @first_half = in_window(event)
  await sleep(longest_gap)
  @first_half = none
}

pub fn is_second_half(press: PointerEvent) -> Bool {
  @first_half is some(first) and first.distance_to(in_window(press)) <= farthest
}
