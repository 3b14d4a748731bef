// Turns what the pointer and the keys do on the wall into lines, rejections, turns and picks.
import ./choice
import ./cursor
import ./double_click
import ./notice
import ./picking
import ./pointer
import ./rules/chalk { Line }
import ./rules/geometry { Bounds, Point }
import ./rules/layout
import ./rules/pointing
import ./rules/taps { Tap }
import ./rules/turning { Outcome }
import ./studio

pub type Tool = chalk | sponge | turn

pub var tool = Tool.chalk

// A tap that may yet get a second half, and the part of the scene that was showing.
var recent_tap: (Tap, Bounds)? = none

// The tool does nothing while an object is being chosen.
live tool_in_use: Tool? = if choice.chosen is none { @tool } else { none }

// The line that's being drawn.
pub live trail: List<Point> = if @tool_in_use == Tool.chalk {
  on_wall(pointer.gesture?.trail else cursor.trail)
} else {
  []
}

// The piece that a click would reject, and the line that it would rub out.
pub live aimed_piece: Int? = if @tool_in_use == Tool.chalk and cursor.aim is some(at) {
  pointing.piece_at(studio.pieces, at, pointer.device.radius)
} else {
  none
}

pub live aimed_line: Line? = if @tool_in_use == Tool.sponge and cursor.aim is some(at) {
  pointing.line_at(studio.works.yard, at, pointer.device.radius)
} else {
  none
}

// What a click with Turn would do, and the piece that it would turn.
pub live aimed_turn: Outcome? = if @tool_in_use == Tool.turn and cursor.aim is some(at) {
  outcome_at(at)
} else {
  none
}

pub live piece_to_turn: Int? = if @aimed_turn is some(:turns(id)) { id } else { none }

fn outcome_at(at: Point) -> Outcome {
  turning.outcome_at(studio.works, studio.pieces, at, pointer.device.radius)
}

pub fn take_tool(tool: Tool) {
  @tool = tool
  cancel()
}

// Chalk stops at the edges of the wall, though the pointer doesn't. A path that never touches the
// wall leaves none.
fn on_wall(path: [Point]) -> List<Point> {
  if not layout.painted_wall_in(studio.frame).meets(path) { return [] }
  path.map(point => studio.wall.nearest_to(point))
}

fn leave_chalk(marks: [Point]) {
  if not marks.is_empty() { studio.draw(Line.along(marks)) }
}

pub fn press(event: PointerEvent) {
  // Only assistive software can send a press to a piece, and its click follows.
  if not event.target_is_self { return }
  if event.button != 0 or pointer.gesture is not none or double_click.is_second_half(event) {
    return
  }

  pointer.set_device(if event.touch { :finger } else { :mouse })
  at = pointer.position(event, studio.frame)
  object: Int? = if picking.object_at(at) is some(id) { id } else { choice.tapped }
  if object is none and at.y > layout.waterline { return }
  pointer.begin(event, at, object)
  cursor.hide()
}

pub fn move(event: PointerEvent) {
  cursor.hide_if_idle()
  pointer.move(event, pointer.position(event, studio.frame))
}

pub fn release(event: PointerEvent) {
  // Whether two taps on the scene count as one depends on what they hit, so `tap` decides that.
  event.stop_propagation()

  finished = pointer.finish(event) else return
  if finished.object is some(id) and not pointer.is_tap(finished.trail) {
    picking.offer(id, pointer.landing(finished.trail))
  } else {
    use_tool(finished.trail)
  }
}

pub fn press_key(event: KeyEvent) {
  if not event.target_is_self or event.ctrl or event.alt or event.meta { return }
  stride = if event.shift { 50.0 } else { 10.0 }
  match event.key {
    "ArrowLeft" => cursor.move_by(Point(-stride, 0.0))
    "ArrowRight" => cursor.move_by(Point(stride, 0.0))
    "ArrowUp" => cursor.move_by(Point(0.0, -stride))
    "ArrowDown" => cursor.move_by(Point(0.0, stride))
    " " => if @tool != :turn and choice.chosen is none { cursor.add_corner() }
    "Enter" => if not event.repeat { use_tool(cursor.finish()) }
    else => return
  }

  event.prevent_default()
}

fn use_tool(path: [Point]) {
  if path.is_empty() { return }
  if pointer.is_tap(path) { return tap(path[0]) }
  match @tool {
    :chalk => leave_chalk(on_wall(path))
    :sponge => wipe(path[..1] + Line.along(path).points)
    :turn => {}
  }
}

// A wipe rubs out just the first line that it touches.
fn wipe(points: [Point]) {
  for point in points {
    if pointing.line_at(studio.works.yard, point, pointer.device.radius) is some(line) {
      return studio.rub_out(line)
    }
  }
}

// The second half of a double tap would undo the first, or hit whatever that has uncovered.
action remember_tap(at: Point) {
  restart if running

  is_for_line = @tool == :sponge or choice.chosen is not none
  first = Tap { at, yard: studio.works.yard, now: studio.works.now, is_for_line }
  @recent_tap = (first, studio.frame)
  await sleep(double_click.longest_gap)

  // A press that has begun by now is still in time.
  await until pointer.gesture is none
  @recent_tap = none
}

fn is_second_half(at: Point) -> Bool {
  (first, frame) = @recent_tap else return false

  // If the first tap made a phone zoom in, nothing is where the second was aimed.
  frame != studio.frame
    or first.at.distance_to(at) <= pointer.device.wobble
    or first.is_repeated_at(at, pointer.device.radius, pointer.device.spread)
}

fn tap(at: Point) {
  if is_second_half(at) { return }
  remember_tap(at)
  notice.clear()
  if picking.object_at(at) is some(id) {
    picking.tap_object(id)
  } else if copy choice.tapped is some(id) {
    picking.offer(id, at)
  } else if @tool == :sponge {
    wipe([at])
  } else if @tool == :turn {
    turn(outcome_at(at))
  } else if pointing.piece_at(studio.pieces, at, pointer.device.radius) is some(id) {
    studio.reject(id)
  } else {
    leave_chalk(on_wall([at]))
  }
}

fn turn(outcome: Outcome) {
  match outcome {
    :turns(id) => studio.turn(id)
    :snag(snag) => notice.show(:snag(snag))
  }
}

// Rejects or turns a piece that's pressed as a button, by a key or by assistive software.
pub fn press_piece(id: Int) {
  if choice.chosen is not none { return }
  if @tool != :turn { return studio.reject(id) }

  // The status is to speak of this piece, and not of one that the mouse is resting on.
  pointer.stop_hovering()
  notice.clear()
  turn(turning.outcome_for(studio.works, id))
}

pub fn cancel() {
  pointer.abandon()
  cursor.abandon()
  choice.put_down()
}
