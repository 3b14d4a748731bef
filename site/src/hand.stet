// Turns what the pointer and the keys do on the wall into lines and rejections.
import ./rules/chalk { Line }
import ./rules/geometry { Point }
import ./rules/layout
import ./rules/sculpture
import ./studio

// A pointer is on whatever is within its radius, and a press that stays within its wobble is a tap.
table Device | radius: F64 | wobble: F64 {
  mouse      | 16.0        | 7.0
  finger     | 26.0        | 14.0
}

pub type Tool = chalk | sponge

// Only the first pointer to come down draws, so that a resting palm doesn't join in.
data Gesture { pointer: Int, trail: List<Point> }

pub var tool = Tool.chalk
var device = Device.mouse
var gesture: Gesture? = none
var hover: Point? = none
var recent_tap: Point? = none

// The arrow keys move a cursor in place of the pointer. Its line runs straight between corners.
pub var cursor: Point? = none
var corners: List<Point> = []

live keyed_trail: List<Point> = if @cursor is some(at) { @corners + [at] } else { [] }
live aim: Point? = if @keyed_trail is [at, ..] and is_tap(@keyed_trail) { at } else { @hover }

// The line that's being drawn.
pub live trail: List<Point> = if @tool == :chalk {
  on_wall(@gesture?.trail else @keyed_trail)
} else {
  []
}

// The piece that a click would reject, and the line that it would rub out.
pub live aimed_piece: Int? = if @tool == :chalk and @aim is some(at) {
  sculpture.piece_at(studio.pieces, at, @device.radius)
} else {
  none
}

pub live aimed_line: Line? = if @tool == :sponge and @aim is some(at) {
  sculpture.line_at(studio.works.yard, at, @device.radius)
} else {
  none
}

pub fn pick_up(tool: Tool) {
  @tool = tool
  cancel()
}

fn position(event: PointerEvent) -> Point {
  Point(studio.frame.left, 0.0) + Point(event.x, event.y) * (studio.frame.width() / event.width)
}

// Chalk stops at the edges of the wall, though the pointer doesn't. A path that never touches the
// wall leaves none.
fn on_wall(path: [Point]) -> List<Point> {
  if not layout.painted_wall_in(studio.frame).meets(path) { return [] }
  path.map(point => studio.wall.nearest_to(point))
}

fn leave_chalk(marks: [Point]) {
  if not marks.is_empty() { studio.draw(Line.along(marks)) }
}

fn is_tap(path: [Point]) -> Bool {
  path.all(point => point.distance_to(path[0]) <= @device.wobble)
}

pub fn press(event: PointerEvent) {
  if event.button != 0 or @gesture is not none or position(event).y > layout.waterline { return }
  @device = if event.touch { :finger } else { :mouse }
  @gesture = Gesture { pointer: event.id, trail: [position(event)] }
  (@cursor, @corners) = (none, [])
}

pub fn move(event: PointerEvent) {
  hide_idle_cursor()
  if edit @gesture is some(gesture) and gesture.pointer == event.id {
    gesture.trail.push(position(event))
  }

  // A tap lands where it began, so a slip of the hand doesn't change what's aimed at.
  path: List<Point> = @gesture?.trail else [position(event)]
  @hover = if is_tap(path) and not event.touch { path[0] } else { none }
}

pub fn release(event: PointerEvent) {
  finished = copy @gesture else return
  if finished.pointer != event.id { return }
  @gesture = none
  use_tool(finished.trail)
}

pub fn press_key(event: KeyEvent) {
  if not event.target_is_self or event.ctrl or event.alt or event.meta { return }
  stride = if event.shift { 50.0 } else { 10.0 }
  match event.key {
    "ArrowLeft" => move_cursor(Point(-stride, 0.0))
    "ArrowRight" => move_cursor(Point(stride, 0.0))
    "ArrowUp" => move_cursor(Point(0.0, -stride))
    "ArrowDown" => move_cursor(Point(0.0, stride))
    " " => @corners = @keyed_trail
    "Enter" => if not event.repeat { finish_keyed_trail() }
    else => return
  }

  event.prevent_default()
}

fn move_cursor(offset: Point) {
  @cursor = studio.wall.nearest_to((@cursor else studio.wall.center()) + offset)
  (@device, @hover) = (:mouse, none)
}

fn finish_keyed_trail() {
  path = copy @keyed_trail
  @corners = []
  if not path.is_empty() { use_tool(path) }
}

pub fn hide_idle_cursor() {
  if @corners.is_empty() { @cursor = none }
}

fn use_tool(path: [Point]) {
  if is_tap(path) { return tap(path[0]) }
  match @tool {
    :chalk => leave_chalk(on_wall(path))
    :sponge => wipe(path[..1] + Line.along(path).points)
  }
}

// A wipe rubs out just the first line that it touches.
fn wipe(points: [Point]) {
  for point in points {
    if sculpture.line_at(studio.works.yard, point, @device.radius) is some(line) {
      return studio.rub_out(line)
    }
  }
}

// The second half of a double click would reject a neighbor, or leave a dot where the piece was.
action remember_tap(at: Point) {
  restart if running

  @recent_tap = at
  await sleep(500ms)
  @recent_tap = none
}

fn tap(at: Point) {
  if @recent_tap is some(recent) and recent.distance_to(at) <= @device.wobble { return }
  remember_tap(at)
  if @tool == :sponge {
    wipe([at])
  } else if sculpture.piece_at(studio.pieces, at, @device.radius) is some(id) {
    studio.reject(id)
  } else {
    leave_chalk(on_wall([at]))
  }
}

pub fn leave() { @hover = none }

pub fn cancel() { (@gesture, @corners) = (none, []) }

// A button that's let go in another window may never be reported.
task cancel_on_blur {
  loop {
    await Window.wait_for(["blur"])
    @gesture = none
  }
}
