// The whole works in motion. The river flows, a plan is made, and the crane carries it out.
import ./chalk { Line, Stretch }
import ./crane { Crane, Duty }
import ./fit { Fit, Tolerance }
import ./geometry { Bounds, Point, Pose }
import ./holdout { Holdout, after_rejection }
import ./layout
import ./planner { Job, Offer, fits_nowhere, is_no_better, names_each_once }
import ./river { Drift }
import ./tip { Tip }
import ./yard {
  Object, Place, Yard, after_weld, only_moved, only_restocked, only_turned, same_other_lines,
  with_mooring,
}

// The river keeps changing, so the plan only looks this far ahead, and is remade after each weld.
const jobs_ahead = 5
const steps_ahead = 64

pub type Works {
  pub readonly yard: Yard,
  pub readonly crane: Crane = Crane(),
  pub readonly plan: List<Job> = [],
  // What has been picked by hand and isn't welded yet, in the order that it was picked.
  pub readonly picks: List<Job> = [],
  // The chalk that the plan found no good match for.
  pub readonly unmatched: List<Stretch> = [],
  // The rejected stretches that are waiting for one better piece, with the newest first.
  pub readonly holdouts: List<Holdout> = [],
  pub readonly tolerance: Tolerance = :fair,
  // This is in seconds.
  pub readonly now: F64 = 0.0,
  tip: Tip,
  // The crane only fishes between the left and right of this.
  reach: Bounds = layout.wall_in(layout.whole_scene),
  // What was last drawn or rejected, which the crane sees to first.
  latest: Stretch? = none,
}
  // The crane's load is the yard's, and both have it going to the same place.
  claim if @crane.duty is :carrying(job, _) {
    identical(@yard.objects.get(job.id)?.place, some(Place.crane(job.fit)))
  } else {
    @yard.is_crane_empty()
  }
  claim names_each_once(@plan)
  // Whatever is still to be lifted was matched at the setting that's chosen now.
  claim every job in @plan { job.fit.tolerance == @tolerance }
  claim if @crane.duty is :fetching(job) { job.fit.tolerance == @tolerance }
  // What holds out is on a line that's still there, and nothing has been lifted for any of it.
  claim every holdout in @holdouts {
    @yard.lines.has(holdout.stretch.line)
      and every _, object in @yard.objects { not object.covers(holdout.stretch) }
  }
  // A pick is on the magnet, or else it's moored and ready to be lifted. Nothing else is moored.
  claim names_each_once(@picks)
  claim every pick in @picks {
    is_ready(pick, @yard, @tolerance) or (@crane.duty is :carrying(job, _) and identical(job, pick))
  }
  claim every id, object in @yard.objects {
    if object.is_moored() {
      any pick in @picks { pick.id == id }
    }
  }
  // No wait and no other moored pick is in a pick's way.
  claim every pick in @picks {
    every holdout in @holdouts { not holdout.stretch.overlaps(pick.fit.stretch) }
  }
  claim every a in @picks {
    every b in @picks {
      if a.id != b.id and @yard.is_moored(a.id) and @yard.is_moored(b.id) {
        not a.fit.stretch.overlaps(b.fit.stretch)
      }
    }
  }
  // An empty magnet goes for the oldest pick, and only a pick is carried to chalk that's taken.
  claim if @crane.duty is :fetching(job) and @picks.first() is some(pick) { identical(job, pick) }
  claim if @crane.duty is :carrying(job, _) and not @picks.any(pick => pick.id == job.id) {
    every id, object in @yard.objects { id == job.id or not object.covers(job.fit.stretch) }
  }

spec fn is_ready(pick: Job, yard: Yard, tolerance: Tolerance) -> Bool {
  yard.is_moored(pick.id) and pick.fit.tolerance == tolerance and yard.suits(pick.id, pick.fit)
}

pub fn Works.new(seed: Int, take yard: Yard = Yard()) -> Works {
  proved require yard.is_crane_empty() and yard.has_no_moorings()

  claim has_same_wall(yard, result.yard) and result.holdouts.is_empty() and result.picks.is_empty()
  claim every used in yard.used { result.yard.used.has(used) }

  var works = Works { yard, tip: Tip(seed) }
  works.advance(0.0)
  works
}

// Goes on with another sculpture. The river and the magnet stay where they are, and the settings
// are kept, but the crane's load, its plan and the picks are gone, and nothing holds out.
pub fn Works.replace_yard(edit self, take yard: Yard) {
  proved require yard.is_crane_empty() and yard.has_no_moorings()

  claim @tolerance == old @tolerance and has_same_wall(yard, @yard)
  claim every used in yard.used { @yard.used.has(used) }
  claim @yard.is_crane_empty() and @holdouts.is_empty() and @picks.is_empty()

  spec given = yard
  var crane = copy @crane
  for _, object in @yard.objects {
    invariant only_restocked(given, yard)

    if object.is_fresh() and object.place is :river(drift) {
      _ = yard.launch(object.scrap, drift.cast_off(@now))
    }
  }

  crane.park(@now)
  self = Works { yard, crane, tolerance: @tolerance, now: @now, tip: @tip, reach: @reach }
}

spec fn has_same_wall(before: Yard, after: Yard) -> Bool {
  identical(after.lines, before.lines) and every id: Int {
    (was, now) = (before.objects.get(id), after.objects.get(id))
    if was?.place is some(:sculpture(_)) or now?.place is some(:sculpture(_)) {
      identical(now, was)
    }
  }
}

pub fn Works.advance(edit self, seconds: F64) {
  claim @tolerance == old @tolerance

  // Time adds nothing to the wall but the crane's load, and takes nothing from it but the pieces
  // under a pick, at the moment that it's welded.
  claim identical(@yard.lines, old @yard.lines)
  claim every id, object in old @yard.objects {
    if object.place is :sculpture(fit)
        and any pick in old @picks { object.covers(pick.fit.stretch) and is_welded(pick, @yard) } {
      identical(
        @yard.objects.get(id),
        some(Object { ..object, place: :river(Drift.falling(fit.pose, @now)) }),
      )
    } else {
      may_become(object, @yard.objects.get(id))
    }
  }

  claim every id, object in @yard.objects {
    (old @yard).objects.has(id) or object.place is not :sculpture(_)
  }

  claim every seed in old @yard.used { @yard.used.has(seed) }

  // A new load is a close match at the chosen setting.
  claim every id, object in @yard.objects {
    if object.place is :crane(fit) {
      identical((old @yard).objects.get(id), some(object)) or fit.tolerance == @tolerance
    }
  }

  // A pick keeps its turn until it's welded, just where its ghost was.
  claim if old @crane.duty is :carrying(job, _) and is_welded(job, @yard) {
    identical(@picks, (old @picks).filter(pick => pick.id != job.id))
  } else {
    identical(@picks, old @picks)
  }

  // The oldest pick is the next thing lifted, and it's lifted as soon as the magnet gets there.
  claim if (old @picks).first() is some(pick) and @crane.duty is :carrying(job, _) {
    old @crane.duty is :carrying(_, _) or identical(job, pick)
  }

  claim if not (old @picks).is_empty() and not ((old @crane).progress(@now) < 1.0) {
    match old @crane.duty {
      :waiting => @crane.duty is :fetching(_) or @crane.duty is :carrying(_, _)
      :welding(_) => @crane.duty is :fetching(_)
      :fetching(_) => @crane.duty is :carrying(_, _)
      :carrying(job, _) => is_welded(job, @yard)
    }
  }

  // Nothing is lifted for a pick's stretch behind its back, so only what was marked can fall.
  claim every pick in old @picks {
    every id, object in @yard.objects {
      if id != pick.id and object.covers(pick.fit.stretch) and (old @yard).is_moored(pick.id) {
        (old @yard).objects.get(id) is some(was) and was.covers(pick.fit.stretch)
      }
    }
  }

  // While a stretch holds out, it gets one whole piece of a kind that wasn't rejected, or nothing.
  claim every holdout in old @holdouts {
    every _, object in @yard.objects {
      if @now < holdout.until
          and object.fit() is some(fit)
          and fit.stretch.overlaps(holdout.stretch) {
        fit.stretch == holdout.stretch and not holdout.refused.has(object.scrap.kind)
      }
    }
  }

  // It holds out until then, or until its time is up, and no longer.
  claim identical(@now, old @now + seconds)
  claim every holdout in @holdouts { @now < holdout.until and is_among(holdout, old @holdouts) }
  claim every holdout in old @holdouts {
    if @now < holdout.until {
      is_among(holdout, @holdouts)
        or any _, object in @yard.objects { object.covers(holdout.stretch) }
    }
  }

  @now += seconds
  @tip.restock(edit @yard, @now, @unmatched, @holdouts, @tolerance)
  @end_waits()
  if @crane.progress(@now) < 1.0 { return }

  match copy @crane.duty {
    :fetching(job) => @pick_up(job)
    :carrying(job, _) => @weld(job)
    :welding(_) | :waiting => {
      @wash_away()
      @crane.park(@now)
      @replan()
    }
  }
}

spec fn is_welded(pick: Job, yard: Yard) -> Bool {
  identical(yard.objects.get(pick.id)?.place, some(Place.sculpture(pick.fit)))
}

spec fn is_among(holdout: Holdout, holdouts: [Holdout]) -> Bool {
  any other in holdouts { identical(other, holdout) }
}

// Left alone, an object keeps its shape, and goes only from the river to the crane to the
// sculpture, or else out of sight.
spec fn may_become(before: Object, after: Object?) -> Bool {
  object = after else return before.place is :river(_)
  identical(object.scrap, before.scrap) and match (before.place, object.place) {
    (:river(_), :crane(_)) => before.is_fresh()
    (:crane(planned), :sculpture(fit)) => identical(fit, planned)
    else => identical(object.place, before.place)
  }
}

// A pick that's still moored is cancelled if it isn't close enough at the new setting.
pub fn Works.set_tolerance(edit self, tolerance: Tolerance) {
  claim @tolerance == tolerance and only_moored(old @yard, @yard, @picks, @now)
  claim identical(@holdouts, old @holdouts) and identical(@now, old @now)
  claim identical(@picks, (old @picks).filter_map(pick => at_setting(pick, old @yard, tolerance)))

  // What was planned at the old setting has to go first.
  @drop_plan()
  @tolerance = tolerance
  @picks = @picks.filter_map(pick => at_setting(pick, @yard, tolerance))
  prove every pick in @picks {
    is_ready(pick, @yard, @tolerance) or (@crane.duty is :carrying(job, _) and identical(job, pick))
  }

  spec before = @yard
  @yard.moor_only(@picks.map(pick => pick.id), @now)
  prove every pick in @picks {
    identical(@yard.objects.get(pick.id), before.objects.get(pick.id))
  }

  @replan()
}

fn at_setting(pick: Job, yard: Yard, tolerance: Tolerance) -> Job? {
  claim if yard.objects.get(pick.id) is some(object)
      and object.is_moored()
      and object.is_fresh()
      and yard.lines.get(pick.fit.stretch.line) is some(line) {
    judged = Fit { ..pick.fit, tolerance }
    identical(
      result,
      if judged.is_close(object.scrap, line) { some(Job { ..pick, fit: judged }) } else { none },
    )
  }

  if not yard.is_moored(pick.id) { return pick }
  fit = Fit { ..pick.fit, tolerance }
  if yard.suits(pick.id, fit) { Job { id: pick.id, fit } } else { none }
}

// Nothing has changed, except that just the picks are moored. The wall is as it was.
spec fn only_moored(before: Yard, after: Yard, picks: [Job], now: F64) -> Bool {
  identical(after.lines, before.lines)
    and identical(after.used, before.used)
    and (every id, _ in after.objects { before.objects.has(id) })
    and every id, object in before.objects {
      is_picked = any pick in picks { pick.id == id }
      identical(after.objects.get(id), some(with_mooring(object, is_picked, now)))
    }
}

fn Works.drop_plan(edit self) {
  claim identical(self, Works { ..old self, plan: [], crane: @crane })
  claim if old @crane.duty is :fetching(_) {
    @crane.duty is :waiting
  } else {
    identical(@crane, old @crane)
  }

  @plan = []
  if @crane.duty is :fetching(_) { @crane.park(@now) }
}

// Moors an object, for the crane to weld where the fit says. This ends any wait that it overlaps,
// and cancels any moored pick that it overlaps or that has the same object.
pub fn Works.pick(edit self, id: Int, fit: Fit) {
  claim @tolerance == old @tolerance and identical(@now, old @now)
  claim if fit.tolerance == @tolerance and (old @yard).suits(id, fit) {
    staying = (old @picks).filter(
      pick => not (old @yard).is_moored(pick.id)
        or (pick.id != id and not pick.fit.stretch.overlaps(fit.stretch))
    )
    identical(@picks, staying + [Job { id, fit }])
      and identical(
        @holdouts,
        (old @holdouts).filter(holdout => not holdout.stretch.overlaps(fit.stretch)),
      )
      and only_moored(old @yard, @yard, @picks, @now)
  } else {
    identical(self, old self)
  }

  if fit.tolerance != @tolerance or not @yard.suits(id, fit) { return }
  @drop_plan()
  @holdouts.retain(holdout => not holdout.stretch.overlaps(fit.stretch))
  @picks = @picks.filter(
    pick => not @yard.is_moored(pick.id)
      or (pick.id != id and not pick.fit.stretch.overlaps(fit.stretch))
  )
  prove every pick in @picks {
    @yard.is_moored(pick.id) or @yard.objects.get(pick.id)?.place is some(:crane(_))
  }

  @picks.push(Job { id, fit })
  prove every pick in @picks {
    @yard.suits(pick.id, pick.fit) or (@crane.duty is :carrying(job, _) and identical(job, pick))
  }

  @yard.moor_only(@picks.map(pick => pick.id), @now)
  @replan()
}

// Lets a moored object drift on. It's too late for that once it has been lifted.
pub fn Works.cancel_pick(edit self, id: Int) {
  claim @tolerance == old @tolerance and identical(@now, old @now)
  claim identical(@holdouts, old @holdouts)
  claim if (old @yard).is_moored(id) {
    identical(@picks, (old @picks).filter(pick => pick.id != id))
      and only_moored(old @yard, @yard, @picks, @now)
  } else {
    identical(self, old self)
  }

  if not @yard.is_moored(id) { return }
  @drop_plan()
  @picks.retain(pick => pick.id != id)
  spec before = @yard
  @yard.moor_only(@picks.map(pick => pick.id), @now)
  prove every pick in @picks {
    identical(@yard.objects.get(pick.id), before.objects.get(pick.id))
  }

  @replan()
}

pub fn Works.set_reach(edit self, reach: Bounds) {
  claim @tolerance == old @tolerance and identical(@yard, old @yard)
  claim identical(@holdouts, old @holdouts) and identical(@now, old @now)
  claim identical(@picks, old @picks)

  @reach = reach
  @replan()
}

// Makes these the only lines on the wall. One that's there already keeps its pieces.
pub fn Works.redraw(edit self, lines: [Line]) {
  claim @tolerance == old @tolerance and identical(@yard.used, old @yard.used)
  claim every line in lines {
    any _, drawn in @yard.lines { is_same(drawn, line) }
  }

  claim every _, drawn in @yard.lines {
    any line in lines { is_same(drawn, line) }
  }

  claim every id, line in old @yard.lines {
    if lines.has(line) { identical(@yard.lines.get(id), some(line)) }
  }

  // The picks for the other lines are cancelled, and the rest keep their turn.
  claim identical(
    @picks,
    (old @picks).filter(
      pick => (old @yard).lines.get(pick.fit.stretch.line) is some(line) and lines.has(line)
    ),
  )

  // The pieces of the other lines fall, and no other object moves or appears.
  claim only_dropped(
    old @yard,
    @yard,
    old @picks,
    @now,
    id => (old @yard).lines.get(id) is some(line) and not lines.has(line),
  )

  // A wait ends only with its line.
  claim identical(@now, old @now)
    and every holdout in @holdouts { is_among(holdout, old @holdouts) }
  claim every holdout in old @holdouts {
    if (old @yard).lines.get(holdout.stretch.line) is some(line) and lines.has(line) {
      is_among(holdout, @holdouts)
    }
  }

  before = copy @yard.lines
  for id, line in before {
    invariant only_dropped(old @yard, @yard, old @picks, @now, other => not @yard.lines.has(other))
    invariant identical(@picks, (old @picks).filter(pick => @yard.lines.has(pick.fit.stretch.line)))
    invariant every other: Int {
      stays = before.get(other) is some(drawn) and (_rest.has(other) or lines.has(drawn))
      identical(@yard.lines.get(other), if stays { before.get(other) } else { none })
    }

    invariant every holdout in @holdouts { is_among(holdout, old @holdouts) }
    invariant every holdout in old @holdouts {
      if @yard.lines.has(holdout.stretch.line) { is_among(holdout, @holdouts) }
    }

    spec earlier = @yard.lines
    if not lines.has(line) {
      @rub_out(id)
      proof filter_twice(old @picks, earlier, @yard.lines, id)
    }
  }

  for i, line in lines {
    // The prover can find this by itself, but only after a long search.
    invariant every done in lines[..i] {
      any _, drawn in @yard.lines { is_same(drawn, done) }
    }

    if @yard.lines.any((_, other) => other == line) { continue }
    @latest = Stretch { line: @yard.draw(line), from: 0, to: line.steps() }
  }

  @replan()
}

// Cancelling one line's picks at a time keeps the rest in order.
proof fn filter_twice(picks: [Job], before: Map<Int, Line>, after: Map<Int, Line>, gone: Int) {
  require every id: Int { after.has(id) == (before.has(id) and id != gone) }

  claim identical(
    picks
      .filter(pick => before.has(pick.fit.stretch.line))
      .filter(pick => pick.fit.stretch.line != gone),
    picks.filter(pick => after.has(pick.fit.stretch.line)),
  )

  if picks.size > 0 { filter_twice(picks[..picks.size - 1], before, after, gone) }
}

// A float that isn't a number doesn't equal itself.
spec fn is_same(a: Line, b: Line) -> Bool { a == b or identical(a, b) }

// Whatever was for a line that's gone has fallen in the river or been cast off, and the rest is as
// it was.
spec fn only_dropped(
  before: Yard,
  after: Yard,
  picks: [Job],
  time: F64,
  is_gone: fn(Int) -> Bool,
) -> Bool {
  (every id, _ in after.objects { before.objects.has(id) }) and every id, object in before.objects {
    after.objects.get(id) is some(now)
      and if object.fit() is some(fit) and is_gone(fit.stretch.line) {
        identical(now.scrap, object.scrap) and now.place is :river(_) and not now.is_fresh()
      } else if any pick in picks { pick.id == id and is_gone(pick.fit.stretch.line) } {
        identical(now, with_mooring(object, false, time))
      } else {
        identical(now, object)
      }
  }
}

// Drops a welded piece in the river. Its stretch holds out for a better one, and is then refitted.
// A piece that a pick has marked starts no wait.
pub fn Works.reject(edit self, id: Int) {
  claim @tolerance == old @tolerance and identical(@yard.used, old @yard.used)
  claim if (old @yard).objects.get(id)?.place is some(:sculpture(fit)) {
    only_moved(old @yard, @yard, id, :river(Drift.falling(fit.pose, @now)))
      and every other, object in @yard.objects {
        not object.covers(fit.stretch) or any pick in @picks { pick.id == other }
      }
  } else {
    identical(self, old self)
  }

  claim identical(@now, old @now) and identical(@picks, old @picks)
  claim if (old @yard).objects.get(id) is some(object)
      and object.place is :sculpture(fit)
      and after_rejection(old @holdouts, fit.stretch, object.scrap.kind, @now) returns waiting {
    is_marked = any pick in @picks { object.covers(pick.fit.stretch) }
    identical(@holdouts, if is_marked { old @holdouts } else { waiting })
  }

  some(Object { scrap, place: :sculpture(fit) }) = copy @yard.objects.get(id) else return
  @yard.send_back(id, fit.pose, @now)
  if not @picks.any(pick => pick.fit.stretch.overlaps(fit.stretch)) {
    @holdouts = after_rejection(@holdouts, fit.stretch, scrap.kind, @now)
  }

  @latest = fit.stretch
  @replan()
}

// Turns a piece end for end. The crane, its plan, the picks and the waits carry on as they were.
pub fn Works.turn(edit self, id: Int) -> ignorable Bool {
  claim identical(self, Works { ..old self, yard: @yard })
  claim result == (old @yard).can_turn(id)
  claim if result { only_turned(old @yard, @yard, id) } else { identical(self, old self) }

  @yard.turn(id)
}

pub fn Works.pose_of(self, object: Object) -> Pose {
  match object.place {
    :river(drift) => drift.pose(object.scrap.seed, @now)
    :crane(_) =>
      @crane.load_pose(object.scrap, @now) else panic("the crane isn't carrying its load")
    :sculpture(fit) => fit.pose
  }
}

pub fn Works.grip_of(self, object: Object) -> Point { object.scrap.grip_in(@pose_of(object)) }

fn Works.rub_out(edit self, line: Int) {
  claim @tolerance == old @tolerance and identical(@yard.used, old @yard.used)
  claim not @yard.lines.has(line) and same_other_lines(old @yard, @yard, line)
  claim only_dropped(old @yard, @yard, old @picks, @now, other => other == line)
  claim identical(@picks, (old @picks).filter(pick => pick.fit.stretch.line != line))
  claim identical(@now, old @now)
  claim identical(@holdouts, (old @holdouts).filter(holdout => holdout.stretch.line != line))

  @call_off(line)
  @holdouts.retain(holdout => holdout.stretch.line != line)
  @yard.rub_out(line, @now)
}

// Drops the load and cancels the picks that are bound for a line.
fn Works.call_off(edit self, line: Int) {
  claim @tolerance == old @tolerance and identical(@now, old @now)
  claim identical(@yard.lines, old @yard.lines) and identical(@yard.used, old @yard.used)
  claim identical(@holdouts, old @holdouts)
  claim identical(@picks, (old @picks).filter(pick => pick.fit.stretch.line != line))
  claim if @crane.duty is :carrying(job, _) { job.fit.stretch.line != line }
  claim every id, _ in @yard.objects { (old @yard).objects.has(id) }
  claim every id, object in old @yard.objects {
    @yard.objects.get(id) is some(now)
      and if object.place is :crane(fit) and fit.stretch.line == line {
        identical(now.scrap, object.scrap) and now.place is :river(_) and not now.is_fresh()
      } else if any pick in old @picks { pick.id == id and pick.fit.stretch.line == line } {
        identical(now, with_mooring(object, false, @now))
      } else {
        identical(now, object)
      }
  }

  @drop_plan()
  if copy @crane.duty is :carrying(job, _) and job.fit.stretch.line == line {
    @yard.send_back(job.id, @pose_of(@object(job.id)), @now)
    @crane.park(@now)
  }

  prove @crane.duty is :carrying(_, _) or @yard.is_crane_empty()
  prove if @crane.duty is :carrying(job, _) {
    @yard.objects.get(job.id) is some(load) and identical(load.place, Place.crane(job.fit))
  }

  @picks.retain(pick => pick.fit.stretch.line != line)
  prove every pick in @picks {
    is_ready(pick, @yard, @tolerance) or (@crane.duty is :carrying(job, _) and identical(job, pick))
  }

  spec before = @yard
  @yard.moor_only(@picks.map(pick => pick.id), @now)
  prove every pick in @picks {
    identical(@yard.objects.get(pick.id), before.objects.get(pick.id))
  }

  prove if @crane.duty is :carrying(job, _) {
    @yard.objects.get(job.id) is some(load) and identical(load.place, Place.crane(job.fit))
  }
}

fn Works.end_waits(edit self) {
  if @holdouts.all(holdout => @now < holdout.until) { return }
  now = @now
  @holdouts.retain(holdout => now < holdout.until)
  if @crane.duty is :waiting { @replan() }
}

fn Works.object(self, id: Int) -> read Object {
  @yard.objects.get(id) else panic("the crane's object has gone")
}

fn Works.wash_away(edit self) {
  claim identical(self, Works { ..old self, yard: @yard })
  claim identical(@yard.lines, old @yard.lines) and identical(@yard.used, old @yard.used)
  claim every id, object in @yard.objects { identical((old @yard).objects.get(id), some(object)) }
  claim every id, object in old @yard.objects {
    @yard.objects.has(id) or (object.place is :river(drift) and drift.is_gone(@now))
  }

  for id in @yard.objects.keys() {
    if @object(id).place is :river(drift) and drift.is_gone(@now) { @yard.wash_away(id) }
  }
}

fn Works.pick_up(edit self, job: Job) {
  proved require identical(@crane.duty, Duty.fetching(job))

  claim @tolerance == old @tolerance and identical(@now, old @now) and identical(@picks, old @picks)
  claim every seed in old @yard.used { @yard.used.has(seed) }

  // A pick is never refused.
  claim if @crane.duty is :carrying(load, _) {
    identical(load, job)
      and (old @yard).suits(job.id, job.fit)
      and only_moved(old @yard, @yard, job.id, :crane(job.fit))
      and identical(@holdouts, (old @holdouts).filter(it => it.stretch != job.fit.stretch))
  } else {
    @picks.is_empty() and identical(@yard, old @yard) and identical(@holdouts, old @holdouts)
  }

  claim every holdout in old @holdouts {
    every _, object in @yard.objects {
      if object.fit() is some(fit) { holdout.allows(object.scrap.kind, fit.stretch) }
    }
  }

  object = copy @object(job.id)
  afloat = @pose_of(object)
  is_allowed = @holdouts.all(holdout => holdout.allows(object.scrap.kind, job.fit.stretch))
  if not (is_allowed and @yard.lift(job.id, job.fit)) { return @replan() }
  @holdouts.retain(holdout => holdout.stretch != job.fit.stretch)
  @plan.retain(other => other.id != job.id)
  @crane.begin(:carrying(job, afloat), object.scrap.grip_in(job.fit.pose), @now)
}

fn Works.weld(edit self, job: Job) {
  proved require @crane.duty is :carrying(load, _) and identical(load, job)

  claim @tolerance == old @tolerance and identical(@now, old @now) and @crane.duty is :welding(_)
  claim identical(@yard.lines, old @yard.lines) and identical(@yard.used, old @yard.used)
  claim identical(@holdouts, old @holdouts)
  claim identical(@picks, (old @picks).filter(pick => pick.id != job.id))
  claim is_welded(job, @yard) and @yard.is_crane_empty()
  claim every id, object in old @yard.objects {
    identical(@yard.objects.get(id), some(after_weld(object, job.fit, @now)))
  }

  claim every id, object in @yard.objects {
    (old @yard).objects.get(id) is some(was)
      and identical(object.scrap, was.scrap)
      and (object.fit() is none or identical(object.fit(), was.fit()))
  }

  @yard.weld(job.id, @now)
  @picks.retain(pick => pick.id != job.id)
  @crane.begin(:welding(job), @crane.magnet(@now), @now)
}

// An empty magnet goes at once for the oldest pick, or else follows the new plan. A busy one
// finishes its weld first.
pub fn Works.replan(edit self) {
  claim identical(@yard, old @yard) and @tolerance == old @tolerance
  claim identical(@holdouts, old @holdouts) and identical(@now, old @now)
  claim identical(@picks, old @picks)
  claim if old @crane.duty is :carrying(_, _) | :welding(_) {
    identical(@crane, old @crane)
  } else {
    @crane.duty is :waiting | :fetching(_)
  }

  claim if @crane.duty is :waiting {
    @picks.is_empty() and has_no_match(@yard, @holdouts, @reach, @now, @tolerance)
  }

  // It goes for other chalk only if there's nothing that a stretch is holding out for.
  claim if @crane.duty is :fetching(job)
      and @picks.is_empty()
      and not @holdouts.any(it => it.stretch == job.fit.stretch) {
    has_nothing_better(@yard, @holdouts, @reach, @now, @tolerance)
  }

  @make_plan()
  match (copy @crane.duty, copy (if @picks.is_empty() { @plan.first() } else { @picks.first() })) {
    (:waiting | :fetching(_), some(job)) => @fetch(job)
    (:fetching(_), none) => @crane.park(@now)
    else => {}
  }
}

// An object has to be a second short of the far edge, to give the magnet time to get there.
spec fn is_in_reach(object: Object, reach: Bounds, now: F64) -> Bool {
  object.is_fresh()
    and not object.is_moored()
    and object.place is :river(drift)
    and reach.left <= drift.x_at(now) <= reach.right - drift.lane.speed
}

// Nothing in reach fits any part of any gap, unless a stretch that's holding out refuses it.
spec fn has_no_match(
  yard: Yard,
  holdouts: [Holdout],
  reach: Bounds,
  now: F64,
  tolerance: Tolerance,
) -> Bool {
  has_nothing_better(yard, holdouts, reach, now, tolerance)
    and has_no_other_match(yard, holdouts, reach, now, tolerance)
}

// Nothing in reach would do for a stretch that's holding out.
spec fn has_nothing_better(
  yard: Yard,
  holdouts: [Holdout],
  reach: Bounds,
  now: F64,
  tolerance: Tolerance,
) -> Bool {
  every _, object in yard.objects {
    if is_in_reach(object, reach, now) {
      every holdout in holdouts {
        if yard.lines.get(holdout.stretch.line) is some(line) {
          is_no_better(object.scrap, line, holdout, tolerance)
        }
      }
    }
  }
}

// Nothing in reach fits any part of any gap that's clear of what's holding out.
spec fn has_no_other_match(
  yard: Yard,
  holdouts: [Holdout],
  reach: Bounds,
  now: F64,
  tolerance: Tolerance,
) -> Bool {
  every _, object in yard.objects {
    if is_in_reach(object, reach, now) {
      every part: Stretch {
        if is_open(part, yard, holdouts) and yard.lines.get(part.line) is some(line) {
          fits_nowhere(object.scrap, line, part, part.to, tolerance)
        }
      }
    }
  }
}

spec fn is_open(part: Stretch, yard: Yard, holdouts: [Holdout]) -> Bool {
  (any gap in yard.gaps() { part.is_within(gap) })
    and every holdout in holdouts { not part.overlaps(holdout.stretch) }
}

// The magnet aims for where the object will have floated to.
fn Works.fetch(edit self, job: Job) {
  proved require @crane.duty is not :carrying(_, _) and job.fit.tolerance == @tolerance
  proved require if @picks.first() is some(pick) { identical(job, pick) }

  Object { scrap, place } = copy @object(job.id)
  :river(drift) = place else panic("a planned object isn't in the river")
  arrival = @crane.arrival(drift.pose(scrap.seed, @now).at, @now)
  @crane.begin(:fetching(job), scrap.grip_in(drift.pose(scrap.seed, arrival)), @now)
}

fn Works.make_plan(edit self) {
  claim identical(self, Works { ..old self, plan: @plan, unmatched: @unmatched })
  claim if @plan.is_empty() and @picks.is_empty() {
    has_no_match(@yard, @holdouts, @reach, @now, @tolerance)
  }

  claim @starts_with_holdout() or has_nothing_better(@yard, @holdouts, @reach, @now, @tolerance)

  @plan_for_holdouts()
  var offers = @offers().filter(offer => not @plan.any(job => job.id == offer.id))
  for gap in @gaps_by_urgency().flat_map(in_parts) {
    invariant every job in @plan {
      every offer in offers { offer.id != job.id }
    }

    if @plan.size >= jobs_ahead { break }
    jobs = planner.divide(@line_of(gap), gap, offers, @tolerance)
    if jobs.is_empty() { @unmatched.push(gap) }
    offers.retain(offer => not jobs.any(job => job.id == offer.id))
    @plan.append(jobs)
  }

  @plan.truncate(jobs_ahead)

  // With nothing better to do, the crane makes do with small pieces.
  if @plan.is_empty() and @any_match() is some(job) { @plan.push(job) }
}

// Begins a new plan with the stretches that are holding out, so that they get first pick.
fn Works.plan_for_holdouts(edit self) {
  claim identical(self, Works { ..old self, plan: @plan, unmatched: @unmatched })
  claim @starts_with_holdout() or has_nothing_better(@yard, @holdouts, @reach, @now, @tolerance)

  var offers = @offers()
  spec in_reach = offers
  (@plan, @unmatched) = ([], [])
  for i, holdout in @holdouts {
    invariant every job in @plan {
      every offer in offers { offer.id != job.id }
    }

    invariant if not @plan.is_empty() {
      @starts_with_holdout()
    } else {
      identical(offers, in_reach) and every tried in @holdouts[..i] {
        @yard.lines.get(tried.stretch.line) is some(line)
          and every offer in in_reach { is_no_better(offer.scrap, line, tried, @tolerance) }
      }
    }

    if planner.whole_match(@line_of(holdout.stretch), holdout, offers, @tolerance) is some(job) {
      offers.retain(offer => offer.id != job.id)
      @plan.push(job)
    } else {
      @unmatched.push(holdout.stretch)
    }
  }
}

spec fn Works.starts_with_holdout(self) -> Bool {
  @plan.first() is some(job) and any holdout in @holdouts { holdout.stretch == job.fit.stretch }
}

// This looks at whole gaps, since the only match may lie across two of a long one's parts.
fn Works.any_match(self) -> Job? {
  claim if result is some(job) {
    job.fit.tolerance == @tolerance
  } else if @picks.is_empty() {
    has_no_other_match(@yard, @holdouts, @reach, @now, @tolerance)
  }

  (offers, gaps) = (@offers(), @gaps_by_urgency())
  for i, gap in gaps {
    invariant every tried in gaps[..i] {
      @yard.lines.get(tried.line) is some(line)
        and every offer in offers { fits_nowhere(offer.scrap, line, tried, tried.to, @tolerance) }
    }

    if planner.longest_match(@line_of(gap), gap, offers, @tolerance) is some(job) { return job }
  }

  none
}

fn Works.line_of(self, gap: Stretch) -> read Line {
  @yard.lines.get(gap.line) else panic("a gap has no line")
}

fn Works.offers(self) -> List<Offer> {
  claim every _, object in @yard.objects {
    if is_in_reach(object, @reach, @now) {
      any offer in result { identical(offer.scrap, object.scrap) }
    }
  }

  var offers = List<Offer>()
  for id, object in @yard.objects {
    :river(drift) = object.place else continue
    if not object.is_fresh() or object.is_moored() { continue }
    if @reach.left <= drift.x_at(@now) <= @reach.right - drift.lane.speed {
      offers.push(Offer { id, scrap: object.scrap })
    }
  }

  offers
}

// The gaps, apart from what's holding out or picked. After the latest, short ones come first, since
// the fewest objects suit them.
fn Works.gaps_by_urgency(self) -> List<Stretch> {
  claim every part: Stretch {
    if @picks.is_empty() and is_open(part, @yard, @holdouts) {
      any gap in result { part.is_within(gap) }
    }
  }

  held = @holdouts.map(holdout => holdout.stretch) + @picks.map(pick => pick.fit.stretch)
  @yard.gaps()
    .flat_map(gap => gap.without(held))
    .sorted_by(gap => (not (@latest?.overlaps(gap) else false), gap.steps()))
}

fn in_parts(gap: Stretch) -> List<Stretch> {
  List.filled_by(gap.steps().ceil_div(steps_ahead), i => {
    from = gap.from + i * steps_ahead
    Stretch { line: gap.line, from, to: min(from + steps_ahead, gap.to) }
  })
}
