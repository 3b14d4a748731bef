// When a second press is ignored. A fallen piece is gone for good, so a double click or a double
// tap has to do its job once. The second half begins within `longest_gap` of the first, and:
//
// - After a click off the scene, it's any press near that click. The first half may have closed a
//   dialog or a menu, and left the scene under the second. See `ignores_press`.
// - After a tap on the scene, it's a tap on the same spot or the same thing. It would undo the
//   first half, or hit whatever that has uncovered. See `ignores_tap`.
//
// Stet itself drops a second half that lands on another button, but the scene isn't a button.
import ./choice
import ./pointer { Device }
import ./rules/geometry { Bounds, Point }
import ./rules/pointing { Thing }
import ./rules/yard { Yard }
import ./studio
import ./tools

pub const longest_gap = 500ms

// How far apart the halves can land, in pixels, if the first is off the scene.
const pixels_apart = 48.0

// The same for two taps, in the scene's units, if either is on nothing.
table units_apart(device: Device) -> F64 {
  :mouse  => 7.0
  :finger => 26.0
}

// A tap keeps the scene as it was just before, since it may drop or move the very thing that it
// hits. One that rubs out, or offers an object, is for the whole line and not just a piece of it.
data Tap { at: Point, yard: Yard, now: F64, frame: Bounds, is_for_line: Bool }

// The latest first half on each side, while it may yet get a second.
type Side = off_scene | on_scene
var first_click: Point? = none
var first_tap: Tap? = none

// The whole page's handler calls this.
pub fn release_off_scene(event: PointerEvent) {
  @first_click = in_window(event)
  forget_soon(:off_scene)
}

// The scene's handler calls this, so that its releases never bubble up to `release_off_scene`.
pub fn release_on_scene(event: PointerEvent) { event.stop_propagation() }

// This comes before the tap has changed anything.
pub fn remember_tap(at: Point) {
  is_for_line = tools.in_hand == :sponge or choice.chosen is not none
  @first_tap = Tap {
    at,
    yard: studio.works.yard,
    now: studio.works.now,
    frame: studio.frame,
    is_for_line,
  }

  forget_soon(:on_scene)
}

action forget_soon(side: Side) {
  restart if running for side

  await sleep(longest_gap)

  // A press that has begun by now is still in time.
  await until pointer.gesture is none
  match side {
    :off_scene => @first_click = none
    :on_scene => @first_tap = none
  }
}

pub fn ignores_press(event: PointerEvent) -> Bool {
  @first_click is some(first) and first.distance_to(in_window(event)) <= pixels_apart
}

pub fn ignores_tap(at: Point) -> Bool {
  first = @first_tap else return false
  apart = first.at.distance_to(at)

  // If the first tap made a phone zoom in, nothing is where the second was aimed.
  if first.frame != studio.frame { return true }

  // They're on one spot if a single tap could have slipped that far.
  if apart <= pointer.device.wobble { return true }

  (under_first, under_second) = (things_before(first, first.at), things_before(first, at))
  if under_first.is_empty() or under_second.is_empty() {
    return apart <= units_apart(pointer.device)
  }

  under_second.has(under_first[0])
    or (first.is_for_line and under_first.any(thing => under_second.has(thing)))
}

fn things_before(tap: Tap, at: Point) -> List<Thing> {
  pointing.things_at(tap.yard, tap.now, at, pointer.device.radius)
}

fn in_window(event: PointerEvent) -> Point { Point(event.client_x, event.client_y) }
