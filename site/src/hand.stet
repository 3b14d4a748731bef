// Turns what the pointer and the keys do on the wall into lines, rejections, turns and picks.
import ./cursor
import ./double_click
import ./notice
import ./pointer
import ./rules/chalk { Line }
import ./rules/geometry { Bounds, Point }
import ./rules/ghost { ghost_at }
import ./rules/layout
import ./rules/planner { Job }
import ./rules/pointing { Aim, aim_at, object_at }
import ./rules/scrap { Scrap }
import ./rules/taps { Tap }
import ./rules/turning { Outcome }
import ./studio

pub type Tool = chalk | sponge | turn

pub var tool = Tool.chalk

// A tap that may yet get a second half, and the part of the scene that was showing.
var recent_tap: (Tap, Bounds)? = none

// An object that's tapped stays chosen until it's picked or put down.
var tapped_object: Int? = none

// The object that's being chosen, where it's being offered, and how it would be welded there.
pub live chosen: Int? = if pointer.gesture?.object is some(id) { id } else { @tapped_object }

pub live chosen_scrap: Scrap? = if @chosen is some(id) {
  studio.works.yard.objects.get(id)?.scrap
} else {
  none
}

pub live offered_at: Point? = if pointer.gesture is some(gesture) {
  pointer.landing(gesture.trail)
} else {
  cursor.aim
}

pub live place: Aim? = if @chosen is not none and @offered_at is some(at) {
  place_at(at)
} else {
  none
}

pub live ghost: Job? = if @chosen is some(id) and @place is some(place) {
  ghost_of(id, place)
} else {
  none
}

pub live is_misfit =
  @ghost is none and (@place is not none or (notice.is_misfit and pointer.gesture is none))

// The tool does nothing while an object is being chosen.
live tool_in_use: Tool? = if @chosen is none { @tool } else { none }

// The line that's being drawn.
pub live trail: List<Point> = if @tool_in_use == Tool.chalk {
  on_wall(pointer.gesture?.trail else cursor.trail)
} else {
  []
}

// The piece that a click would reject, and the line that it would rub out.
pub live aimed_piece: Int? = if @tool_in_use == Tool.chalk and cursor.aim is some(at) {
  pointing.piece_at(studio.pieces, at, pointer.device.radius)
} else {
  none
}

pub live aimed_line: Line? = if @tool_in_use == Tool.sponge and cursor.aim is some(at) {
  pointing.line_at(studio.works.yard, at, pointer.device.radius)
} else {
  none
}

// What a click with Turn would do, and the piece that it would turn.
pub live aimed_turn: Outcome? = if @tool_in_use == Tool.turn and cursor.aim is some(at) {
  outcome_at(at)
} else {
  none
}

pub live piece_to_turn: Int? = if @aimed_turn is some(:turns(id)) { id } else { none }

// The object that a click would choose, or cast off.
pub live aimed_object: Int? = if cursor.aim is some(at) { afloat_at(at) } else { none }

fn afloat_at(at: Point) -> Int? {
  object_at(studio.works.yard, studio.works.now, at, pointer.device.radius)
}

fn outcome_at(at: Point) -> Outcome {
  turning.outcome_at(studio.works, studio.pieces, at, pointer.device.radius)
}

fn place_at(at: Point) -> Aim? { aim_at(studio.works.yard, at, pointer.device.radius) }

fn ghost_of(id: Int, place: Aim) -> Job? {
  object = try studio.works.yard.objects.get(id)
  Job { id, fit: try ghost_at(studio.works.yard, object.scrap, place, studio.works.tolerance) }
}

pub fn pick_up(tool: Tool) {
  @tool = tool
  cancel()
}

// Chalk stops at the edges of the wall, though the pointer doesn't. A path that never touches the
// wall leaves none.
fn on_wall(path: [Point]) -> List<Point> {
  if not layout.painted_wall_in(studio.frame).meets(path) { return [] }
  path.map(point => studio.wall.nearest_to(point))
}

fn leave_chalk(marks: [Point]) {
  if not marks.is_empty() { studio.draw(Line.along(marks)) }
}

pub fn press(event: PointerEvent) {
  // Only assistive software can send a press to a piece, and its click follows.
  if not event.target_is_self { return }
  if event.button != 0 or pointer.gesture is not none or double_click.is_second_half(event) {
    return
  }

  pointer.set_device(if event.touch { :finger } else { :mouse })
  at = pointer.position(event, studio.frame)
  object: Int? = if afloat_at(at) is some(id) { id } else { @tapped_object }
  if object is none and at.y > layout.waterline { return }
  pointer.begin(event, at, object)
  cursor.hide()
}

pub fn move(event: PointerEvent) {
  cursor.hide_if_idle()
  pointer.move(event, pointer.position(event, studio.frame))
}

pub fn release(event: PointerEvent) {
  // Whether two taps on the scene count as one depends on what they hit, so `tap` decides that.
  event.stop_propagation()

  finished = pointer.finish(event) else return
  if finished.object is some(id) and not pointer.is_tap(finished.trail) {
    offer(id, pointer.landing(finished.trail))
  } else {
    use_tool(finished.trail)
  }
}

pub fn press_key(event: KeyEvent) {
  if not event.target_is_self or event.ctrl or event.alt or event.meta { return }
  stride = if event.shift { 50.0 } else { 10.0 }
  match event.key {
    "ArrowLeft" => cursor.move_by(Point(-stride, 0.0))
    "ArrowRight" => cursor.move_by(Point(stride, 0.0))
    "ArrowUp" => cursor.move_by(Point(0.0, -stride))
    "ArrowDown" => cursor.move_by(Point(0.0, stride))
    " " => if @tool != :turn and @chosen is none { cursor.add_corner() }
    "Enter" => if not event.repeat { use_tool(cursor.finish()) }
    else => return
  }

  event.prevent_default()
}

fn use_tool(path: [Point]) {
  if path.is_empty() { return }
  if pointer.is_tap(path) { return tap(path[0]) }
  match @tool {
    :chalk => leave_chalk(on_wall(path))
    :sponge => wipe(path[..1] + Line.along(path).points)
    :turn => {}
  }
}

// A wipe rubs out just the first line that it touches.
fn wipe(points: [Point]) {
  for point in points {
    if pointing.line_at(studio.works.yard, point, pointer.device.radius) is some(line) {
      return studio.rub_out(line)
    }
  }
}

// The second half of a double tap would undo the first, or hit whatever that has uncovered.
action remember_tap(at: Point) {
  restart if running

  is_for_line = @tool == :sponge or @chosen is not none
  first = Tap { at, yard: studio.works.yard, now: studio.works.now, is_for_line }
  @recent_tap = (first, studio.frame)
  await sleep(double_click.longest_gap)

  // A press that has begun by now is still in time.
  await until pointer.gesture is none
  @recent_tap = none
}

fn is_second_half(at: Point) -> Bool {
  (first, frame) = @recent_tap else return false

  // If the first tap made a phone zoom in, nothing is where the second was aimed.
  frame != studio.frame
    or first.at.distance_to(at) <= pointer.device.wobble
    or first.is_repeated_at(at, pointer.device.radius, pointer.device.spread)
}

fn tap(at: Point) {
  if is_second_half(at) { return }
  remember_tap(at)
  notice.clear()
  if afloat_at(at) is some(id) {
    tap_object(id)
  } else if copy @tapped_object is some(id) {
    offer(id, at)
  } else if @tool == :sponge {
    wipe([at])
  } else if @tool == :turn {
    turn(outcome_at(at))
  } else if pointing.piece_at(studio.pieces, at, pointer.device.radius) is some(id) {
    studio.reject(id)
  } else {
    leave_chalk(on_wall([at]))
  }
}

fn tap_object(id: Int) {
  @tapped_object = if @tapped_object == id or studio.works.yard.is_moored(id) { none } else { id }
  studio.cancel_pick(id)
}

fn offer(id: Int, at: Point) {
  if place_at(at) is some(place) {
    if ghost_of(id, place) is some(job) {
      studio.pick(job)
    } else if @tapped_object == id {
      // It stays chosen, or the tap that tries another place would reject the piece there.
      return notice.show(:misfit)
    }
  }

  @tapped_object = none
}

fn turn(outcome: Outcome) {
  match outcome {
    :turns(id) => studio.turn(id)
    :snag(snag) => notice.show(:snag(snag))
  }
}

// Rejects or turns a piece that's pressed as a button, by a key or by assistive software.
pub fn press_piece(id: Int) {
  if @chosen is not none { return }
  if @tool != :turn { return studio.reject(id) }

  // The status is to speak of this piece, and not of one that the mouse is resting on.
  pointer.stop_hovering()
  notice.clear()
  turn(turning.outcome_for(studio.works, id))
}

// Stops choosing, but leaves alone a line that's being drawn.
pub fn put_down() {
  if @chosen is none { return }
  pointer.abandon()
  @tapped_object = none
}

pub fn cancel() {
  pointer.abandon()
  cursor.abandon()
  @tapped_object = none
}
