// The crane's work on one object: it fetches it, lifts it and welds it.
part of works

// The magnet aims for where the object will have floated to.
fn Works.fetch(edit self, job: Job) {
  proved require @crane.duty is not :carrying(_, _) and job.fit.tolerance == @tolerance
  proved require if @picks.first() is some(pick) { identical(job, pick) }

  Object { scrap, place } = copy @object(job.id)
  :river(drift) = place else panic("a planned object isn't in the river")
  arrival = @crane.arrival(drift.pose(scrap.seed, @now).at, @now)
  @crane.begin(:fetching(job), scrap.grip_in(drift.pose(scrap.seed, arrival)), @now)
}

fn Works.lift(edit self, job: Job) {
  proved require identical(@crane.duty, Duty.fetching(job))

  claim @tolerance == old @tolerance and identical(@now, old @now) and identical(@picks, old @picks)
  claim every seed in old @yard.used { @yard.used.has(seed) }

  // A pick is never refused.
  claim if @crane.duty is :carrying(load, _) {
    identical(load, job)
      and (old @yard).suits(job.id, job.fit)
      and only_moved(old @yard, @yard, job.id, :crane(job.fit))
      and identical(@holdouts, (old @holdouts).filter(it => it.stretch != job.fit.stretch))
  } else {
    @picks.is_empty() and identical(@yard, old @yard) and identical(@holdouts, old @holdouts)
  }

  claim every holdout in old @holdouts {
    every _, object in @yard.objects {
      if object.fit() is some(fit) { holdout.allows(object.scrap.kind, fit.stretch) }
    }
  }

  object = copy @object(job.id)
  afloat = @pose_of(object)
  is_allowed = @holdouts.all(holdout => holdout.allows(object.scrap.kind, job.fit.stretch))
  if not (is_allowed and @yard.lift(job.id, job.fit)) { return @replan() }
  @holdouts.retain(holdout => holdout.stretch != job.fit.stretch)
  @plan.retain(other => other.id != job.id)
  @crane.begin(:carrying(job, afloat), object.scrap.grip_in(job.fit.pose), @now)
}

fn Works.weld(edit self, job: Job) {
  proved require @crane.duty is :carrying(load, _) and identical(load, job)

  claim @tolerance == old @tolerance and identical(@now, old @now) and @crane.duty is :welding(_)
  claim identical(@yard.lines, old @yard.lines) and identical(@yard.used, old @yard.used)
  claim identical(@holdouts, old @holdouts)
  claim identical(@picks, (old @picks).filter(pick => pick.id != job.id))
  claim every id, object in old @yard.objects {
    identical(@yard.objects.get(id), some(after_weld(object, job.fit, @now)))
  }

  claim every id, _ in @yard.objects { (old @yard).objects.has(id) }

  @yard.weld(job.id, @now)
  @picks.retain(pick => pick.id != job.id)
  @crane.begin(:welding(job), @crane.magnet(@now), @now)
}
