// Hears the pointer and the keys on the scene, and passes each tap or drag to picking.stet or to
// tools.stet.
import ./choice
import ./cursor
import ./double_click
import ./notice
import ./picking
import ./pointer
import ./rules/geometry { Point }
import ./rules/layout
import ./studio
import ./tools { Tool }

pub fn take_tool(tool: Tool) {
  tools.select(tool)
  cancel()
}

// Abandons a line that's being drawn, and puts down a chosen object.
pub fn cancel() {
  pointer.abandon()
  cursor.abandon()
  choice.put_down()
}

pub fn press(event: PointerEvent) {
  // Only assistive software can send a press to a piece, and its click follows.
  if not event.target_is_self { return }
  if event.button != 0 or pointer.gesture is not none or double_click.ignores_press(event) {
    return
  }

  pointer.set_device(if event.touch { :finger } else { :mouse })
  at = pointer.position(event, studio.frame)
  object: Int? = if picking.object_at(at) is some(id) { id } else { choice.tapped }
  if object is none and at.y > layout.waterline { return }
  pointer.begin(event, at, object)
  cursor.hide()
}

pub fn move(event: PointerEvent) {
  cursor.hide_if_idle()
  pointer.move(event, pointer.position(event, studio.frame))
}

pub fn release(event: PointerEvent) {
  double_click.release_on_scene(event)
  finished = pointer.finish(event) else return
  if finished.object is some(id) and not pointer.is_tap(finished.trail) {
    picking.offer(id, pointer.landing(finished.trail))
  } else {
    follow(finished.trail)
  }
}

pub fn press_key(event: KeyEvent) {
  if not event.target_is_self or event.ctrl or event.alt or event.meta { return }
  stride = if event.shift { 50.0 } else { 10.0 }
  match event.key {
    "ArrowLeft" => cursor.move_by(Point(-stride, 0.0))
    "ArrowRight" => cursor.move_by(Point(stride, 0.0))
    "ArrowUp" => cursor.move_by(Point(0.0, -stride))
    "ArrowDown" => cursor.move_by(Point(0.0, stride))
    " " => if tools.in_hand != :turn and choice.chosen is none { cursor.add_corner() }
    "Enter" => if not event.repeat { follow(cursor.finish()) }
    else => return
  }

  event.prevent_default()
}

// The pointer and the cursor both end here.
fn follow(path: [Point]) {
  if path.is_empty() { return }
  if pointer.is_tap(path) { tap(path[0]) } else { tools.drag(path) }
}

fn tap(at: Point) {
  if double_click.ignores_tap(at) { return }
  double_click.remember_tap(at)
  notice.clear()
  if picking.object_at(at) is some(id) {
    picking.tap_object(id)
  } else if copy choice.tapped is some(id) {
    picking.offer(id, at)
  } else {
    tools.click_at(at)
  }
}
