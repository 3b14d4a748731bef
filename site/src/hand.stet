// Turns the pointer's presses and moves into lines.
import ./rules/chalk { Line }
import ./rules/geometry { Point }
import ./rules/layout
import ./studio

// Only the first pointer to come down draws, so that a resting palm doesn't join in.
data Gesture { pointer: Int, trail: List<Point> }

var gesture: Gesture? = none

// The line that's being drawn.
pub live trail: List<Point> = @gesture?.trail else []

fn position(event: PointerEvent) -> Point { Point(event.x, event.y) * (layout.width / event.width) }

pub fn press(event: PointerEvent) {
  if event.button != 0 or @gesture is not none or not layout.wall.has(position(event)) { return }
  @gesture = Gesture { pointer: event.id, trail: [position(event)] }
}

pub fn move(event: PointerEvent) {
  if edit @gesture is some(gesture) and gesture.pointer == event.id {
    gesture.trail.push(layout.wall.nearest_to(position(event)))
  }
}

pub fn release(event: PointerEvent) {
  if @gesture?.pointer != event.id { return }
  studio.draw(Line.along(@trail))
  @gesture = none
}

pub fn cancel() { @gesture = none }

// A button that's let go in another window may never be reported.
task cancel_on_blur {
  loop {
    await Window.wait_for(["blur"])
    cancel()
  }
}
