// What's under the pointer. It's on whatever is within `radius`, which is more for a finger.
import ./chalk { Line }
import ./geometry { Point }
import ./layout
import ./sculpture { Piece }
import ./works { Works }
import ./yard { Yard }

// Where objects overlap, a pointer this near a spine counts as on that one's metal. It's half the
// width of a can, whose rims stand out farther, to 14.
const half_thickness = 12.0

// A place is counted in whole parts of a step, so that a rounding error can't break a tie.
pub const parts_in_step = 1000

// A place on the line with this id. It's so many parts along the step that begins at point `step`.
pub data Aim { line: Int, step: Size, parts: Int }

// The id of the object in the river that the pointer is on, unless that's one that has fallen.
pub fn object_at(yard: Yard, now: F64, pointer: Point, radius: F64) -> Int? {
  claim if result is some(id) { yard.objects.get(id) is some(object) and object.is_fresh() }

  if pointer.y <= layout.waterline { return none }
  var near = List<(Int, F64, Int)>()
  for id, object in yard.objects {
    :river(drift) = object.place else continue
    pose = drift.pose(object.scrap.seed, now)
    distance = pointer.distance_to_path(object.scrap.spine_in(pose))

    // Where metal overlaps, what's moored comes first, and what has fallen hides nothing.
    is_on_metal = distance <= half_thickness and object.is_fresh()
    rank = if not is_on_metal { 2 } else if object.is_moored() { 0 } else { 1 }
    if distance <= radius { near.push((rank, distance, id)) }
  }

  (_, _, id) = try near.min_by(((rank, distance, _)) => (rank, distance))
  if (try yard.objects.get(id)).is_fresh() { id } else { none }
}

// The id of the piece that the pointer is on.
pub fn piece_at(welded: [Piece], pointer: Point, radius: F64) -> Int? {
  nearest = try welded.min_by(piece => pointer.distance_to_path(piece.outline()))
  if pointer.distance_to_path(nearest.outline()) <= radius { nearest.id } else { none }
}

pub type Metal = load | piece(Int)

// The load hangs in front of the wall, so its metal hides a piece.
pub fn metal_at(works: Works, welded: [Piece], pointer: Point, radius: F64) -> Metal? {
  piece = piece_at(welded, pointer, radius)
  if is_on_load(works, pointer, if piece is none { radius } else { half_thickness }) {
    return :load
  }

  :piece(try piece)
}

fn is_on_load(works: Works, pointer: Point, radius: F64) -> Bool {
  :carrying(job, _) = works.crane.duty else return false
  load = works.yard.objects.get(job.id) else panic("the crane's load has gone")
  pointer.distance_to_path(load.scrap.spine_in(works.pose_of(load))) <= radius
}

// The line that the pointer is on, whether that's chalk or metal.
pub fn line_at(yard: Yard, pointer: Point, radius: F64) -> Line? {
  nearest = try yard.lines.values().min_by(line => pointer.distance_to_path(line.points))
  if pointer.distance_to_path(nearest.points) <= radius { nearest } else { none }
}

// The place on any line that's nearest the pointer, if that's within the radius.
pub fn aim_at(yard: Yard, pointer: Point, radius: F64) -> Aim? {
  var nearest: Aim? = none, least = F64.infinity()
  for id, line in yard.lines {
    for step in 0..line.steps() {
      (from, to) = (line.points[step], line.points[step + 1])
      share = pointer.share_along(from, to)
      distance = pointer.distance_to(from.toward(to, share))
      if distance < least {
        parts = (share * F64(parts_in_step)).round().to_int() else panic("a share isn't a number")
        (nearest, least) = (Aim { line: id, step, parts }, distance)
      }
    }
  }

  if least <= radius { nearest } else { none }
}

pub type Thing = object(Int) | piece(Int) | line(Line)

// All that a tap there could hit, from front to back.
pub fn things_at(yard: Yard, now: F64, pointer: Point, radius: F64) -> List<Thing> {
  var things = List<Thing>()
  if object_at(yard, now, pointer, radius) is some(id) { things.push(:object(id)) }
  if piece_at(sculpture.pieces(yard), pointer, radius) is some(id) { things.push(:piece(id)) }
  if line_at(yard, pointer, radius) is some(line) { things.push(:line(line)) }
  things
}
