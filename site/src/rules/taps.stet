// Whether a quick second tap is only the other half of a double tap.
import ./chalk { Line }
import ./geometry { Point }
import ./ghost { object_at }
import ./sculpture
import ./yard { Yard }

// A tap keeps the yard as it was just before, since it may drop or move the very thing that it
// hits. One that rubs out, or offers an object, is for the whole line and not just a piece of it.
pub data Tap { at: Point, yard: Yard, now: F64, is_for_line: Bool }

type Thing = object(Int) | piece(Int) | line(Line)

// Where either tap is on nothing, they count as one if they're no more than `spread` apart.
pub fn Tap.is_repeated_at(self, second: Point, radius: F64, spread: F64) -> Bool {
  (under_first, under_second) = (@things_at(@at, radius), @things_at(second, radius))
  if under_first.is_empty() or under_second.is_empty() { return @at.distance_to(second) <= spread }
  under_second.has(under_first[0])
    or (@is_for_line and under_first.any(thing => under_second.has(thing)))
}

// What was under a pointer, from front to back.
fn Tap.things_at(self, pointer: Point, radius: F64) -> List<Thing> {
  var things = List<Thing>()
  if object_at(@yard, @now, pointer, radius) is some(id) { things.push(:object(id)) }
  welded = sculpture.pieces(@yard)
  if sculpture.piece_at(welded, pointer, radius) is some(id) { things.push(:piece(id)) }
  if sculpture.line_at(@yard, pointer, radius) is some(line) { things.push(:line(line)) }
  things
}
