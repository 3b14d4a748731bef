// Chalk, Sponge and Turn: which is in hand, and what a click or a drag with it does.
import ./choice
import ./cursor
import ./notice
import ./pointer
import ./rules/chalk { Line }
import ./rules/geometry { Point }
import ./rules/layout
import ./rules/pointing
import ./rules/turning { Outcome }
import ./studio

pub type Tool = chalk | sponge | turn

// What a click does. The lights and the click itself both get this from `effect_at`.
type Effect = reject(Int) | dot(Point) | rub_out(Line) | turn(Outcome) | nothing

pub var in_hand = Tool.chalk

// The tool does nothing while an object is being chosen.
live in_use: Tool? = if choice.chosen is none { @in_hand } else { none }

// What a click would do just now, and each case of that for the view that shows it.
live aimed: Effect = if @in_use is not none and cursor.aim is some(at) {
  effect_at(at)
} else {
  :nothing
}

pub live piece_to_reject: Int? = if @aimed is :reject(id) { id } else { none }
pub live line_to_rub_out: Line? = if @aimed is :rub_out(line) { line } else { none }
pub live aimed_turn: Outcome? = if @aimed is :turn(outcome) { outcome } else { none }
pub live piece_to_turn: Int? = if @aimed is :turn(:turns(id)) { id } else { none }

// The line that's being drawn.
pub live trail: List<Point> = if @in_use == Tool.chalk {
  on_wall(pointer.gesture?.trail else cursor.trail)
} else {
  []
}

pub fn select(tool: Tool) { @in_hand = tool }

fn effect_at(at: Point) -> Effect {
  radius = pointer.device.radius
  match @in_hand {
    :chalk => if pointing.piece_at(studio.pieces, at, radius) is some(id) {
      :reject(id)
    } else {
      :dot(at)
    }
    :sponge => if line_at(at) is some(line) { :rub_out(line) } else { :nothing }
    :turn => :turn(turning.outcome_at(studio.works, studio.pieces, at, radius))
  }
}

fn line_at(at: Point) -> Line? {
  pointing.line_at(studio.works.yard, at, pointer.device.radius)
}

fn carry_out(effect: Effect) {
  match effect {
    :reject(id) => studio.reject(id)
    :dot(at) => leave_chalk(on_wall([at]))
    :rub_out(line) => studio.rub_out(line)
    :turn(:turns(id)) => studio.turn(id)
    :turn(:snag(snag)) => notice.show(:snag(snag))
    :nothing => {}
  }
}

pub fn click_at(at: Point) { carry_out(effect_at(at)) }

pub fn drag(path: [Point]) {
  match @in_hand {
    :chalk => leave_chalk(on_wall(path))
    :sponge => wipe(path[..1] + Line.along(path).points)
    :turn => {}
  }
}

// Rejects or turns a piece that's pressed as a button, by a key or by assistive software.
pub fn press_piece(id: Int) {
  if @in_use is none { return }
  if @in_hand != :turn { return carry_out(:reject(id)) }

  // The status is to speak of this piece, and not of one that the mouse is resting on.
  pointer.stop_hovering()
  notice.clear()
  carry_out(:turn(turning.outcome_for(studio.works, id)))
}

// Chalk stops at the edges of the wall, though the pointer doesn't. A path that never touches the
// wall leaves none.
fn on_wall(path: [Point]) -> List<Point> {
  if not layout.painted_wall_in(studio.frame).meets(path) { return [] }
  path.map(point => studio.wall.nearest_to(point))
}

fn leave_chalk(marks: [Point]) {
  if not marks.is_empty() { studio.draw(Line.along(marks)) }
}

// A wipe rubs out just the first line that it touches.
fn wipe(points: [Point]) {
  for point in points {
    if line_at(point) is some(line) { return studio.rub_out(line) }
  }
}
