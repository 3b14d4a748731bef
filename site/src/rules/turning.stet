// What a click with Turn would do.
import ./geometry { Point }
import ./ghost { half_thickness }
import ./scrap { Kind }
import ./sculpture { Piece }
import ./works { Works }

// Why nothing is turned.
pub type Snag = no_piece | load | lopsided(Kind)

pub type Outcome = turns(Int) | snag(Snag)

pub fn outcome_at(works: Works, welded: [Piece], pointer: Point, radius: F64) -> Outcome {
  piece = sculpture.piece_at(welded, pointer, radius)

  // The load hangs in front of the wall, so its metal hides a piece.
  if is_on_load(works, pointer, if piece is none { radius } else { half_thickness }) {
    return :snag(:load)
  }

  if piece is some(id) { outcome_for(works, id) } else { :snag(:no_piece) }
}

pub fn outcome_for(works: Works, id: Int) -> Outcome {
  if works.yard.can_turn(id) { return :turns(id) }
  object = works.yard.objects.get(id) else return :snag(:no_piece)
  :snag(if object.place is :sculpture(_) { :lopsided(object.scrap.kind) } else { :no_piece })
}

fn is_on_load(works: Works, pointer: Point, radius: F64) -> Bool {
  :carrying(job, _) = works.crane.duty else return false
  load = works.yard.objects.get(job.id) else panic("the crane's load has gone")
  pose = works.pose_of(load)
  pointer.distance_to_path(load.scrap.spine.map(point => pose.place(point))) <= radius
}
