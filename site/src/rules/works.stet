// The whole works in motion. The river flows, a plan is made, and the crane carries it out.
// This file has the rules that always hold, and each of its parts in works/ has one subject.
import ./chalk { Line, Stretch }
import ./crane { Crane, Duty }
import ./fit { Fit, Tolerance }
import ./geometry { Bounds, Point, Pose }
import ./holdout { Holdout, after_rejection }
import ./layout
import ./planner { Job, Offer, fits_nowhere, is_no_better, names_each_once }
import ./river { Drift }
import ./tip { Tip }
import ./yard {
  Object, Place, Yard, after_weld, only_moved, only_restocked, only_turned, same_other_lines,
  with_mooring,
}

part works/clock, works/planning, works/lifting, works/picks, works/waits, works/turns, works/lines

pub type Works {
  pub readonly yard: Yard,
  pub readonly crane: Crane = Crane(),
  pub readonly plan: List<Job> = [],
  // What has been picked by hand and isn't welded yet, in the order that it was picked.
  pub readonly picks: List<Job> = [],
  // The chalk that the plan found no good match for.
  pub readonly unmatched: List<Stretch> = [],
  // The rejected stretches that are waiting for one better piece, with the newest first.
  pub readonly holdouts: List<Holdout> = [],
  pub readonly tolerance: Tolerance = :fair,
  // This is in seconds.
  pub readonly now: F64 = 0.0,
  tip: Tip,
  // The crane only fishes between the left and right of this.
  reach: Bounds = layout.wall_in(layout.whole_scene),
  // What was last drawn or rejected, which the crane sees to first.
  latest: Stretch? = none,
}
  // The crane's load is the yard's, and both have it going to the same place.
  claim if @crane.duty is :carrying(job, _) {
    identical(@yard.objects.get(job.id)?.place, some(Place.crane(job.fit)))
  } else {
    @yard.is_crane_empty()
  }
  claim names_each_once(@plan)
  // Whatever is still to be lifted was matched at the setting that's chosen now.
  claim every job in @plan { job.fit.tolerance == @tolerance }
  claim if @crane.duty is :fetching(job) { job.fit.tolerance == @tolerance }
  // What holds out is on a line that's still there, and nothing has been lifted for any of it.
  claim every holdout in @holdouts {
    @yard.lines.has(holdout.stretch.line)
      and every _, object in @yard.objects { not object.covers(holdout.stretch) }
  }
  // A pick is on the magnet, or else it's moored and ready to be lifted. Nothing else is moored.
  claim names_each_once(@picks)
  claim every pick in @picks {
    is_ready(pick, @yard, @tolerance) or (@crane.duty is :carrying(job, _) and identical(job, pick))
  }
  claim every id, object in @yard.objects {
    if object.is_moored() {
      any pick in @picks { pick.id == id }
    }
  }
  // No wait and no other moored pick is in a pick's way.
  claim every pick in @picks {
    every holdout in @holdouts { not holdout.stretch.overlaps(pick.fit.stretch) }
  }
  claim every a in @picks {
    every b in @picks {
      if a.id != b.id and @yard.is_moored(a.id) and @yard.is_moored(b.id) {
        not a.fit.stretch.overlaps(b.fit.stretch)
      }
    }
  }
  // An empty magnet goes for the oldest pick, and only a pick is carried to chalk that's taken.
  claim if @crane.duty is :fetching(job) and @picks.first() is some(pick) { identical(job, pick) }
  claim if @crane.duty is :carrying(job, _) and not @picks.any(pick => pick.id == job.id) {
    every id, object in @yard.objects { id == job.id or not object.covers(job.fit.stretch) }
  }

spec fn is_ready(pick: Job, yard: Yard, tolerance: Tolerance) -> Bool {
  yard.is_moored(pick.id) and pick.fit.tolerance == tolerance and yard.suits(pick.id, pick.fit)
}

pub fn Works.new(seed: Int, take yard: Yard = Yard()) -> Works {
  proved require yard.is_crane_empty() and yard.has_no_moorings()

  claim has_same_wall(yard, result.yard) and result.holdouts.is_empty() and result.picks.is_empty()
  claim every used in yard.used { result.yard.used.has(used) }

  var works = Works { yard, tip: Tip(seed) }
  works.advance(0.0)
  works
}

// Goes on with another sculpture. The river and the magnet stay where they are, and the settings
// are kept, but the crane's load, its plan and the picks are gone, and nothing holds out.
pub fn Works.replace_yard(edit self, take yard: Yard) {
  proved require yard.is_crane_empty() and yard.has_no_moorings()

  claim @tolerance == old @tolerance and has_same_wall(yard, @yard)
  claim every used in yard.used { @yard.used.has(used) }
  claim @yard.is_crane_empty() and @holdouts.is_empty() and @picks.is_empty()

  spec given = yard
  var crane = copy @crane
  for _, object in @yard.objects {
    invariant only_restocked(given, yard)

    if object.is_fresh() and object.place is :river(drift) {
      _ = yard.launch(object.scrap, drift.cast_off(@now))
    }
  }

  crane.park(@now)
  self = Works { yard, crane, tolerance: @tolerance, now: @now, tip: @tip, reach: @reach }
}

spec fn has_same_wall(before: Yard, after: Yard) -> Bool {
  identical(after.lines, before.lines) and every id: Int {
    (was, now) = (before.objects.get(id), after.objects.get(id))
    if was?.place is some(:sculpture(_)) or now?.place is some(:sculpture(_)) {
      identical(now, was)
    }
  }
}

pub fn Works.pose_of(self, object: Object) -> Pose {
  match object.place {
    :river(drift) => drift.pose(object.scrap.seed, @now)
    :crane(_) =>
      @crane.load_pose(object.scrap, @now) else panic("the crane isn't carrying its load")
    :sculpture(fit) => fit.pose
  }
}

pub fn Works.grip_of(self, object: Object) -> Point { object.scrap.grip_in(@pose_of(object)) }

fn Works.object(self, id: Int) -> read Object {
  @yard.objects.get(id) else panic("the crane's object has gone")
}
