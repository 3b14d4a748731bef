// Turns what the pointer and the keys do on the wall into lines, rejections, turns and picks.
import ./double_click
import ./rules/chalk { Line }
import ./rules/geometry { Bounds, Point }
import ./rules/ghost { ghost_at }
import ./rules/layout
import ./rules/planner { Job }
import ./rules/pointing { Aim, aim_at, object_at }
import ./rules/scrap { Scrap }
import ./rules/taps { Tap }
import ./rules/turning { Outcome, Snag }
import ./studio

// A pointer is on whatever is within its radius, and a press that stays within its wobble is a tap.
// The two halves of a double tap can land as far apart as its spread.
table Device | radius: F64 | wobble: F64 | spread: F64 {
  mouse      | 16.0        | 7.0         | 7.0
  finger     | 26.0        | 14.0        | 26.0
}

pub type Tool = chalk | sponge | turn

// Only the first pointer to come down draws, so that a resting palm doesn't join in. A gesture that
// has an object from the river only chooses a place for that.
data Gesture { pointer: Int, trail: List<Point>, object: Int? }

pub var tool = Tool.chalk
var device = Device.mouse
var gesture: Gesture? = none
var hover: Point? = none

// A tap that may yet get a second half, and the part of the scene that was showing.
var recent_tap: (Tap, Bounds)? = none

// An object that's tapped stays chosen until it's picked or put down.
var tapped_object: Int? = none

// Whether that was just offered to a place where it doesn't fit.
var was_misfit = false

// Why the last click with Turn turned nothing.
pub var snag: Snag? = none

// The arrow keys move a cursor in place of the pointer. Its line runs straight between corners.
pub var cursor: Point? = none
var corners: List<Point> = []

live keyed_trail: List<Point> = if @cursor is some(at) { @corners + [at] } else { [] }
live aim: Point? = if @keyed_trail is [at, ..] and is_tap(@keyed_trail) { at } else { @hover }

// The object that's being chosen, where it's being offered, and how it would be welded there.
pub live chosen: Int? = if @gesture?.object is some(id) { id } else { @tapped_object }

pub live chosen_scrap: Scrap? = if @chosen is some(id) {
  studio.works.yard.objects.get(id)?.scrap
} else {
  none
}

pub live offered_at: Point? = if @gesture is some(gesture) { landing(gesture.trail) } else { @aim }

pub live place: Aim? = if @chosen is not none and @offered_at is some(at) {
  place_at(at)
} else {
  none
}

pub live ghost: Job? = if @chosen is some(id) and @place is some(place) {
  ghost_of(id, place)
} else {
  none
}

pub live is_misfit = @ghost is none and (@place is not none or (@was_misfit and @gesture is none))

// The tool does nothing while an object is being chosen.
live tool_in_use: Tool? = if @chosen is none { @tool } else { none }

// The line that's being drawn.
pub live trail: List<Point> = if @tool_in_use == Tool.chalk {
  on_wall(@gesture?.trail else @keyed_trail)
} else {
  []
}

// The piece that a click would reject, and the line that it would rub out.
pub live aimed_piece: Int? = if @tool_in_use == Tool.chalk and @aim is some(at) {
  pointing.piece_at(studio.pieces, at, @device.radius)
} else {
  none
}

pub live aimed_line: Line? = if @tool_in_use == Tool.sponge and @aim is some(at) {
  pointing.line_at(studio.works.yard, at, @device.radius)
} else {
  none
}

// What a click with Turn would do, and the piece that it would turn.
pub live aimed_turn: Outcome? = if @tool_in_use == Tool.turn and @aim is some(at) {
  outcome_at(at)
} else {
  none
}

pub live piece_to_turn: Int? = if @aimed_turn is some(:turns(id)) { id } else { none }

// The object that a click would choose, or cast off.
pub live aimed_object: Int? = if @aim is some(at) { afloat_at(at) } else { none }

fn afloat_at(at: Point) -> Int? {
  object_at(studio.works.yard, studio.works.now, at, @device.radius)
}

fn outcome_at(at: Point) -> Outcome {
  turning.outcome_at(studio.works, studio.pieces, at, @device.radius)
}

fn place_at(at: Point) -> Aim? { aim_at(studio.works.yard, at, @device.radius) }

fn ghost_of(id: Int, place: Aim) -> Job? {
  object = try studio.works.yard.objects.get(id)
  Job { id, fit: try ghost_at(studio.works.yard, object.scrap, place, studio.works.tolerance) }
}

pub fn pick_up(tool: Tool) {
  @tool = tool
  cancel()
}

fn position(event: PointerEvent) -> Point {
  Point(studio.frame.left, 0.0) + Point(event.x, event.y) * (studio.frame.width() / event.width)
}

// Chalk stops at the edges of the wall, though the pointer doesn't. A path that never touches the
// wall leaves none.
fn on_wall(path: [Point]) -> List<Point> {
  if not layout.painted_wall_in(studio.frame).meets(path) { return [] }
  path.map(point => studio.wall.nearest_to(point))
}

fn leave_chalk(marks: [Point]) {
  if not marks.is_empty() { studio.draw(Line.along(marks)) }
}

fn is_tap(path: [Point]) -> Bool {
  path.all(point => point.distance_to(path[0]) <= @device.wobble)
}

fn landing(path: [Point]) -> Point {
  if is_tap(path) { path[0] } else { path[path.size - 1] }
}

pub fn press(event: PointerEvent) {
  // Only assistive software can send a press to a piece, and its click follows.
  if not event.target_is_self { return }
  if event.button != 0 or @gesture is not none or double_click.is_second_half(event) { return }
  @device = if event.touch { :finger } else { :mouse }
  at = position(event)
  object: Int? = if afloat_at(at) is some(id) { id } else { @tapped_object }
  if object is none and at.y > layout.waterline { return }
  @gesture = Gesture { pointer: event.id, trail: [at], object }
  (@cursor, @corners) = (none, [])
}

pub fn move(event: PointerEvent) {
  hide_idle_cursor()
  if edit @gesture is some(gesture) and gesture.pointer == event.id {
    gesture.trail.push(position(event))
  }

  // A tap lands where it began, so a slip of the hand doesn't change what's aimed at.
  path: List<Point> = @gesture?.trail else [position(event)]
  @hover = if is_tap(path) and not event.touch { path[0] } else { none }
}

pub fn release(event: PointerEvent) {
  // Whether two taps on the scene count as one depends on what they hit, so `tap` decides that.
  event.stop_propagation()

  finished = copy @gesture else return
  if finished.pointer != event.id { return }
  @gesture = none
  if finished.object is some(id) and not is_tap(finished.trail) {
    offer(id, landing(finished.trail))
  } else {
    use_tool(finished.trail)
  }
}

pub fn press_key(event: KeyEvent) {
  if not event.target_is_self or event.ctrl or event.alt or event.meta { return }
  stride = if event.shift { 50.0 } else { 10.0 }
  match event.key {
    "ArrowLeft" => move_cursor(Point(-stride, 0.0))
    "ArrowRight" => move_cursor(Point(stride, 0.0))
    "ArrowUp" => move_cursor(Point(0.0, -stride))
    "ArrowDown" => move_cursor(Point(0.0, stride))
    " " => add_corner()
    "Enter" => if not event.repeat { finish_keyed_trail() }
    else => return
  }

  event.prevent_default()
}

fn move_cursor(offset: Point) {
  to = (@cursor else studio.wall.center()) + offset

  // It can go down into the river, unless it's drawing a line.
  can_leave_wall = @corners.is_empty() and to.y > studio.wall.bottom
  @cursor = (if can_leave_wall { studio.frame } else { studio.wall }).nearest_to(to)
  (@device, @hover) = (:mouse, none)
}

fn add_corner() {
  if @tool == :turn { return }
  if @chosen is none and @cursor is some(at) and at.y <= layout.waterline { @corners.push(at) }
}

fn finish_keyed_trail() {
  path = copy @keyed_trail
  @corners = []
  if not path.is_empty() { use_tool(path) }
}

pub fn hide_idle_cursor() {
  if @corners.is_empty() { @cursor = none }
}

fn use_tool(path: [Point]) {
  if is_tap(path) { return tap(path[0]) }
  match @tool {
    :chalk => leave_chalk(on_wall(path))
    :sponge => wipe(path[..1] + Line.along(path).points)
    :turn => {}
  }
}

// A wipe rubs out just the first line that it touches.
fn wipe(points: [Point]) {
  for point in points {
    if pointing.line_at(studio.works.yard, point, @device.radius) is some(line) {
      return studio.rub_out(line)
    }
  }
}

// The second half of a double tap would undo the first, or hit whatever that has uncovered.
action remember_tap(at: Point) {
  restart if running

  is_for_line = @tool == :sponge or @chosen is not none
  first = Tap { at, yard: studio.works.yard, now: studio.works.now, is_for_line }
  @recent_tap = (first, studio.frame)
  await sleep(double_click.longest_gap)

  // A press that has begun by now is still in time.
  await until @gesture is none
  @recent_tap = none
}

fn is_second_half(at: Point) -> Bool {
  (first, frame) = @recent_tap else return false

  // If the first tap made a phone zoom in, nothing is where the second was aimed.
  frame != studio.frame
    or first.at.distance_to(at) <= @device.wobble
    or first.is_repeated_at(at, @device.radius, @device.spread)
}

fn tap(at: Point) {
  if is_second_half(at) { return }
  remember_tap(at)
  (@was_misfit, @snag) = (false, none)
  if afloat_at(at) is some(id) {
    tap_object(id)
  } else if copy @tapped_object is some(id) {
    offer(id, at)
  } else if @tool == :sponge {
    wipe([at])
  } else if @tool == :turn {
    turn(outcome_at(at))
  } else if pointing.piece_at(studio.pieces, at, @device.radius) is some(id) {
    studio.reject(id)
  } else {
    leave_chalk(on_wall([at]))
  }
}

fn tap_object(id: Int) {
  @tapped_object = if @tapped_object == id or studio.works.yard.is_moored(id) { none } else { id }
  studio.cancel_pick(id)
}

fn offer(id: Int, at: Point) {
  if place_at(at) is some(place) {
    if ghost_of(id, place) is some(job) {
      studio.pick(job)
    } else if @tapped_object == id {
      // It stays chosen, or the tap that tries another place would reject the piece there.
      return remember_misfit()
    }
  }

  @tapped_object = none
}

// A finger can't hover, so it would otherwise get no word of why its tap did nothing.
action remember_misfit() {
  restart if running

  @was_misfit = true
  await sleep(3s)
  @was_misfit = false
}

fn turn(outcome: Outcome) {
  match outcome {
    :turns(id) => studio.turn(id)
    :snag(snag) => remember_snag(snag)
  }
}

action remember_snag(snag: Snag) {
  restart if running

  @snag = snag
  await sleep(3s)
  @snag = none
}

// Rejects or turns a piece that's pressed as a button, by a key or by assistive software.
pub fn press_piece(id: Int) {
  if @chosen is not none { return }
  if @tool != :turn { return studio.reject(id) }

  // The status is to speak of this piece, and not of one that the mouse is resting on.
  (@hover, @snag) = (none, none)
  turn(turning.outcome_for(studio.works, id))
}

// Stops choosing, but leaves alone a line that's being drawn.
pub fn put_down() {
  if @chosen is not none { (@gesture, @tapped_object) = (none, none) }
}

pub fn leave() { @hover = none }

pub fn cancel() { (@gesture, @corners, @tapped_object) = (none, [], none) }

// A button that's let go in another window may never be reported.
task cancel_on_blur {
  loop {
    await Window.wait_for(["blur"])
    @gesture = none
  }
}
