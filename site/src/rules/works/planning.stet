// Deciding what the crane goes for next.
part of works

// The river keeps changing, so the plan only looks this far ahead, and is remade after each weld.
const jobs_ahead = 5
const steps_ahead = 64

// An empty magnet goes at once for the oldest pick, or else follows the new plan. A busy one
// finishes its weld first.
pub fn Works.replan(edit self) {
  claim identical(@yard, old @yard) and @tolerance == old @tolerance
  claim identical(@holdouts, old @holdouts) and identical(@now, old @now)
  claim identical(@picks, old @picks)
  claim if old @crane.duty is :carrying(_, _) | :welding(_) {
    identical(@crane, old @crane)
  } else {
    @crane.duty is :waiting | :fetching(_)
  }

  claim if @crane.duty is :waiting {
    @picks.is_empty() and has_no_match(@yard, @holdouts, @reach, @now, @tolerance)
  }

  // It goes for other chalk only if there's nothing that a stretch is holding out for.
  claim if @crane.duty is :fetching(job)
      and @picks.is_empty()
      and not @holdouts.any(it => it.stretch == job.fit.stretch) {
    has_nothing_better(@yard, @holdouts, @reach, @now, @tolerance)
  }

  @make_plan()
  match (copy @crane.duty, copy (if @picks.is_empty() { @plan.first() } else { @picks.first() })) {
    (:waiting | :fetching(_), some(job)) => @fetch(job)
    (:fetching(_), none) => @crane.park(@now)
    else => {}
  }
}

pub fn Works.set_reach(edit self, reach: Bounds) {
  claim @tolerance == old @tolerance and identical(@yard, old @yard)
  claim identical(@holdouts, old @holdouts) and identical(@now, old @now)
  claim identical(@picks, old @picks)

  @reach = reach
  @replan()
}

fn Works.drop_plan(edit self) {
  claim identical(self, Works { ..old self, plan: [], crane: @crane })
  claim if old @crane.duty is :fetching(_) {
    @crane.duty is :waiting
  } else {
    identical(@crane, old @crane)
  }

  @plan = []
  if @crane.duty is :fetching(_) { @crane.park(@now) }
}

fn Works.make_plan(edit self) {
  claim identical(self, Works { ..old self, plan: @plan, unmatched: @unmatched })
  claim if @plan.is_empty() and @picks.is_empty() {
    has_no_match(@yard, @holdouts, @reach, @now, @tolerance)
  }

  claim @starts_with_holdout() or has_nothing_better(@yard, @holdouts, @reach, @now, @tolerance)

  @plan_for_holdouts()
  var offers = @offers().filter(offer => not @plan.any(job => job.id == offer.id))
  for gap in @gaps_by_urgency().flat_map(in_parts) {
    invariant every job in @plan {
      every offer in offers { offer.id != job.id }
    }

    if @plan.size >= jobs_ahead { break }
    jobs = planner.divide(@line_of(gap), gap, offers, @tolerance)
    if jobs.is_empty() { @unmatched.push(gap) }
    offers.retain(offer => not jobs.any(job => job.id == offer.id))
    @plan.append(jobs)
  }

  @plan.truncate(jobs_ahead)

  // With nothing better to do, the crane makes do with small pieces.
  if @plan.is_empty() and @any_match() is some(job) { @plan.push(job) }
}

// Begins a new plan with the stretches that are holding out, so that they get first pick.
fn Works.plan_for_holdouts(edit self) {
  claim identical(self, Works { ..old self, plan: @plan, unmatched: @unmatched })
  claim @starts_with_holdout() or has_nothing_better(@yard, @holdouts, @reach, @now, @tolerance)

  var offers = @offers()
  spec in_reach = offers
  (@plan, @unmatched) = ([], [])
  for i, holdout in @holdouts {
    invariant every job in @plan {
      every offer in offers { offer.id != job.id }
    }

    invariant if not @plan.is_empty() {
      @starts_with_holdout()
    } else {
      identical(offers, in_reach) and every tried in @holdouts[..i] {
        @yard.lines.get(tried.stretch.line) is some(line)
          and every offer in in_reach { is_no_better(offer.scrap, line, tried, @tolerance) }
      }
    }

    if planner.whole_match(@line_of(holdout.stretch), holdout, offers, @tolerance) is some(job) {
      offers.retain(offer => offer.id != job.id)
      @plan.push(job)
    } else {
      @unmatched.push(holdout.stretch)
    }
  }
}

spec fn Works.starts_with_holdout(self) -> Bool {
  @plan.first() is some(job) and any holdout in @holdouts { holdout.stretch == job.fit.stretch }
}

// This looks at whole gaps, since the only match may lie across two of a long one's parts.
fn Works.any_match(self) -> Job? {
  claim if result is some(job) {
    job.fit.tolerance == @tolerance
  } else if @picks.is_empty() {
    has_no_other_match(@yard, @holdouts, @reach, @now, @tolerance)
  }

  (offers, gaps) = (@offers(), @gaps_by_urgency())
  for i, gap in gaps {
    invariant every tried in gaps[..i] {
      @yard.lines.get(tried.line) is some(line)
        and every offer in offers { fits_nowhere(offer.scrap, line, tried, tried.to, @tolerance) }
    }

    if planner.longest_match(@line_of(gap), gap, offers, @tolerance) is some(job) { return job }
  }

  none
}

fn Works.line_of(self, gap: Stretch) -> read Line {
  @yard.lines.get(gap.line) else panic("a gap has no line")
}

fn Works.offers(self) -> List<Offer> {
  claim every _, object in @yard.objects {
    if is_in_reach(object, @reach, @now) {
      any offer in result { identical(offer.scrap, object.scrap) }
    }
  }

  var offers = List<Offer>()
  for id, object in @yard.objects {
    :river(drift) = object.place else continue
    if not object.is_fresh() or object.is_moored() { continue }
    if @reach.left <= drift.x_at(@now) <= @reach.right - drift.lane.speed {
      offers.push(Offer { id, scrap: object.scrap })
    }
  }

  offers
}

// The gaps, apart from what's holding out or picked. After the latest, short ones come first, since
// the fewest objects suit them.
fn Works.gaps_by_urgency(self) -> List<Stretch> {
  claim every part: Stretch {
    if @picks.is_empty() and is_open(part, @yard, @holdouts) {
      any gap in result { part.is_within(gap) }
    }
  }

  held = @holdouts.map(holdout => holdout.stretch) + @picks.map(pick => pick.fit.stretch)
  @yard.gaps()
    .flat_map(gap => gap.without(held))
    .sorted_by(gap => (not (@latest?.overlaps(gap) else false), gap.steps()))
}

fn in_parts(gap: Stretch) -> List<Stretch> {
  List.filled_by(gap.steps().ceil_div(steps_ahead), i => {
    from = gap.from + i * steps_ahead
    Stretch { line: gap.line, from, to: min(from + steps_ahead, gap.to) }
  })
}

// An object has to be a second short of the far edge, to give the magnet time to get there.
spec fn is_in_reach(object: Object, reach: Bounds, now: F64) -> Bool {
  object.is_fresh()
    and not object.is_moored()
    and object.place is :river(drift)
    and reach.left <= drift.x_at(now) <= reach.right - drift.lane.speed
}

// Nothing in reach fits any part of any gap, unless a stretch that's holding out refuses it.
spec fn has_no_match(
  yard: Yard,
  holdouts: [Holdout],
  reach: Bounds,
  now: F64,
  tolerance: Tolerance,
) -> Bool {
  has_nothing_better(yard, holdouts, reach, now, tolerance)
    and has_no_other_match(yard, holdouts, reach, now, tolerance)
}

// Nothing in reach would do for a stretch that's holding out.
spec fn has_nothing_better(
  yard: Yard,
  holdouts: [Holdout],
  reach: Bounds,
  now: F64,
  tolerance: Tolerance,
) -> Bool {
  every _, object in yard.objects {
    if is_in_reach(object, reach, now) {
      every holdout in holdouts {
        if yard.lines.get(holdout.stretch.line) is some(line) {
          is_no_better(object.scrap, line, holdout, tolerance)
        }
      }
    }
  }
}

// Nothing in reach fits any part of any gap that's clear of what's holding out.
spec fn has_no_other_match(
  yard: Yard,
  holdouts: [Holdout],
  reach: Bounds,
  now: F64,
  tolerance: Tolerance,
) -> Bool {
  every _, object in yard.objects {
    if is_in_reach(object, reach, now) {
      every part: Stretch {
        if is_open(part, yard, holdouts) and yard.lines.get(part.line) is some(line) {
          fits_nowhere(object.scrap, line, part, part.to, tolerance)
        }
      }
    }
  }
}

spec fn is_open(part: Stretch, yard: Yard, holdouts: [Holdout]) -> Bool {
  (any gap in yard.gaps() { part.is_within(gap) })
    and every holdout in holdouts { not part.overlaps(holdout.stretch) }
}
