// Turns what the pointer and the keys do on the wall into lines, rejections, turns and picks.
import ./choice
import ./cursor
import ./double_click
import ./notice
import ./picking
import ./pointer
import ./rules/geometry { Bounds, Point }
import ./rules/layout
import ./rules/taps { Tap }
import ./studio
import ./tools { Tool }

// A tap that may yet get a second half, and the part of the scene that was showing.
var recent_tap: (Tap, Bounds)? = none

pub fn take_tool(tool: Tool) {
  tools.select(tool)
  cancel()
}

// Abandons a line that's being drawn, and puts down a chosen object.
pub fn cancel() {
  pointer.abandon()
  cursor.abandon()
  choice.put_down()
}

pub fn press(event: PointerEvent) {
  // Only assistive software can send a press to a piece, and its click follows.
  if not event.target_is_self { return }
  if event.button != 0 or pointer.gesture is not none or double_click.is_second_half(event) {
    return
  }

  pointer.set_device(if event.touch { :finger } else { :mouse })
  at = pointer.position(event, studio.frame)
  object: Int? = if picking.object_at(at) is some(id) { id } else { choice.tapped }
  if object is none and at.y > layout.waterline { return }
  pointer.begin(event, at, object)
  cursor.hide()
}

pub fn move(event: PointerEvent) {
  cursor.hide_if_idle()
  pointer.move(event, pointer.position(event, studio.frame))
}

pub fn release(event: PointerEvent) {
  // Whether two taps on the scene count as one depends on what they hit, so `tap` decides that.
  event.stop_propagation()

  finished = pointer.finish(event) else return
  if finished.object is some(id) and not pointer.is_tap(finished.trail) {
    picking.offer(id, pointer.landing(finished.trail))
  } else {
    finish(finished.trail)
  }
}

pub fn press_key(event: KeyEvent) {
  if not event.target_is_self or event.ctrl or event.alt or event.meta { return }
  stride = if event.shift { 50.0 } else { 10.0 }
  match event.key {
    "ArrowLeft" => cursor.move_by(Point(-stride, 0.0))
    "ArrowRight" => cursor.move_by(Point(stride, 0.0))
    "ArrowUp" => cursor.move_by(Point(0.0, -stride))
    "ArrowDown" => cursor.move_by(Point(0.0, stride))
    " " => if tools.in_hand != :turn and choice.chosen is none { cursor.add_corner() }
    "Enter" => if not event.repeat { finish(cursor.finish()) }
    else => return
  }

  event.prevent_default()
}

// A path ends, whether the pointer or the cursor made it.
fn finish(path: [Point]) {
  if path.is_empty() { return }
  if pointer.is_tap(path) { tap(path[0]) } else { tools.drag(path) }
}

// The second half of a double tap would undo the first, or hit whatever that has uncovered.
action remember_tap(at: Point) {
  restart if running

  is_for_line = tools.in_hand == :sponge or choice.chosen is not none
  first = Tap { at, yard: studio.works.yard, now: studio.works.now, is_for_line }
  @recent_tap = (first, studio.frame)
  await sleep(double_click.longest_gap)

  // A press that has begun by now is still in time.
  await until pointer.gesture is none
  @recent_tap = none
}

fn is_second_half(at: Point) -> Bool {
  (first, frame) = @recent_tap else return false

  // If the first tap made a phone zoom in, nothing is where the second was aimed.
  frame != studio.frame
    or first.at.distance_to(at) <= pointer.device.wobble
    or first.is_repeated_at(at, pointer.device.radius, pointer.device.spread)
}

fn tap(at: Point) {
  if is_second_half(at) { return }
  remember_tap(at)
  notice.clear()
  if picking.object_at(at) is some(id) {
    picking.tap_object(id)
  } else if copy choice.tapped is some(id) {
    picking.offer(id, at)
  } else {
    tools.click(at)
  }
}
