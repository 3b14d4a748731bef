// The rubbish tip upstream, which keeps every lane of the river full.
import random { Rng }
import ./chalk { Stretch }
import ./fit { Tolerance }
import ./geometry { Bounds }
import ./holdout { Holdout }
import ./layout
import ./planner { Offer }
import ./river { Drift }
import ./scrap { Scrap }
import ./yard { Yard, only_restocked }

const room_between = 32.0
const rummage_chance = 0.25
const rummage_tries = 30

// Each tail marks the upstream edge of the last object in its lane.
pub type Tip { rng: Rng, tails: List<Drift> }

pub fn Tip.new(seed: Int) -> Tip {
  tails = river.lanes.map(lane => Drift { lane, x: layout.width, since: 0.0 })
  Tip { rng: random.new(seed), tails }
}

// Launches objects just out of sight, wherever there's room. `wanted` has the stretches that
// nothing in the river matches well.
pub fn Tip.restock(
  edit self,
  edit yard: Yard,
  now: F64,
  wanted: [Stretch],
  holdouts: [Holdout],
  tolerance: Tolerance,
) {
  claim only_restocked(old yard, yard)

  for edit tail in @tails {
    invariant only_restocked(old yard, yard)

    while tail.x_at(now) > 0.0 {
      scrap = rummage(edit @rng, yard, wanted, holdouts, tolerance) else any_scrap(edit @rng)
      room = Bounds.around(scrap.spine).width() + room_between

      // If a seed comes up again, the yard refuses it, and its room in the lane stays empty.
      _ = yard.launch(scrap, Drift { lane: tail.lane, x: tail.x_at(now) - room / 2.0, since: now })
      tail.x -= room
    }
  }
}

fn any_scrap(edit rng: Rng) -> Scrap { Scrap(rng.below(1_000_000_000)) }

// By luck alone, an odd corner could wait for many minutes. So now and then, the tip looks through
// a few random objects for the longest that would fit, or for one that a stretch is holding out
// for. It never makes one to measure.
fn rummage(
  edit rng: Rng,
  yard: Yard,
  wanted: [Stretch],
  holdouts: [Holdout],
  tolerance: Tolerance,
) -> Scrap? {
  gap = try rng.choice(wanted)
  line = try yard.lines.get(gap.line)
  if not rng.chance(rummage_chance) { return none }

  heap = List.filled_by(rummage_tries, id => Offer { id, scrap: any_scrap(edit rng) })
  found = if holdouts.first_where(it => it.stretch == gap) is some(holdout) {
    planner.whole_match(line, holdout, heap, tolerance)
  } else {
    planner.longest_match(line, gap, heap, tolerance)
  }

  heap[(try found).id].scrap
}
