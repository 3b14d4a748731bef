// Whether a quick second tap is only the other half of a double tap.
import ./geometry { Point }
import ./pointing
import ./yard { Yard }

// A tap keeps the yard as it was just before, since it may drop or move the very thing that it
// hits. One that rubs out, or offers an object, is for the whole line and not just a piece of it.
pub data Tap { at: Point, yard: Yard, now: F64, is_for_line: Bool }

// Where either tap is on nothing, they count as one if they're no more than `spread` apart.
pub fn Tap.is_repeated_at(self, second: Point, radius: F64, spread: F64) -> Bool {
  under_first = pointing.things_at(@yard, @now, @at, radius)
  under_second = pointing.things_at(@yard, @now, second, radius)
  if under_first.is_empty() or under_second.is_empty() { return @at.distance_to(second) <= spread }
  under_second.has(under_first[0])
    or (@is_for_line and under_first.any(thing => under_second.has(thing)))
}
