// What a click with Turn would do.
import ./geometry { Point }
import ./pointing
import ./scrap { Kind }
import ./sculpture { Piece }
import ./works { Works }

// Why nothing is turned.
pub type Snag = no_piece | load | lopsided(Kind)

pub type Outcome = turns(Int) | snag(Snag)

pub fn outcome_at(works: Works, welded: [Piece], pointer: Point, radius: F64) -> Outcome {
  match pointing.metal_at(works, welded, pointer, radius) {
    some(:piece(id)) => outcome_for(works, id)
    some(:load) => :snag(:load)
    none => :snag(:no_piece)
  }
}

pub fn outcome_for(works: Works, id: Int) -> Outcome {
  if works.yard.can_turn(id) { return :turns(id) }
  object = works.yard.objects.get(id) else return :snag(:no_piece)
  :snag(if object.place is :sculpture(_) { :lopsided(object.scrap.kind) } else { :no_piece })
}
