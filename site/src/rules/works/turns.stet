// Turning a welded piece.
part of works

// Turns a piece end for end. The crane, its plan, the picks and the waits carry on as they were.
pub fn Works.turn(edit self, id: Int) -> ignorable Bool {
  claim identical(self, Works { ..old self, yard: @yard })
  claim result == (old @yard).can_turn(id)
  claim if result { only_turned(old @yard, @yard, id) } else { identical(self, old self) }

  @yard.turn(id)
}
