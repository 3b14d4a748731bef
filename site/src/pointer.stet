// The mouse, pen or finger: where it's hovering, and the press that's under way.
import ./rules/geometry { Bounds, Point }

// A pointer is on whatever is within its radius, and a press that stays within its wobble is a tap.
pub table Device | radius: F64 | wobble: F64 {
  mouse          | 16.0        | 7.0
  finger         | 26.0        | 14.0
}

// Only the first pointer to come down draws, so that a resting palm doesn't join in. A gesture that
// has an object from the river only chooses a place for that.
pub data Gesture { pointer: Int, trail: List<Point>, object: Int? }

pub var device = Device.mouse
pub var gesture: Gesture? = none
pub var hover: Point? = none

// Where an event is in the scene, when this part of it is showing.
pub fn position(event: PointerEvent, frame: Bounds) -> Point {
  Point(frame.left, 0.0) + Point(event.x, event.y) * (frame.width() / event.width)
}

pub fn is_tap(path: [Point]) -> Bool {
  path.all(point => point.distance_to(path[0]) <= @device.wobble)
}

pub fn landing(path: [Point]) -> Point {
  if is_tap(path) { path[0] } else { path[path.size - 1] }
}

pub fn set_device(device: Device) { @device = device }

pub fn begin(event: PointerEvent, at: Point, object: Int?) {
  @gesture = Gesture { pointer: event.id, trail: [at], object }
}

pub fn move(event: PointerEvent, to: Point) {
  if edit @gesture is some(gesture) and gesture.pointer == event.id { gesture.trail.push(to) }

  // A tap lands where it began, so a slip of the hand doesn't change what's aimed at.
  path: List<Point> = @gesture?.trail else [to]
  @hover = if is_tap(path) and not event.touch { path[0] } else { none }
}

// Ends the gesture and returns it, unless it's another pointer that was let go.
pub fn finish(event: PointerEvent) -> Gesture? {
  if @gesture?.pointer == event.id { @gesture.take() } else { none }
}

pub fn abandon() { @gesture = none }
pub fn stop_hovering() { @hover = none }

// A button that's let go in another window may never be reported.
task abandon_on_blur {
  loop {
    await Window.wait_for(["blur"])
    abandon()
  }
}
