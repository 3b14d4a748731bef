// What happens as time passes.
part of works

pub fn Works.advance(edit self, seconds: F64) {
  claim @tolerance == old @tolerance

  // Time adds nothing to the wall but the crane's load, and takes nothing from it but the pieces
  // under a pick, at the moment that it's welded.
  claim identical(@yard.lines, old @yard.lines)
  claim every id, object in old @yard.objects {
    if object.place is :sculpture(fit)
        and any pick in old @picks { object.covers(pick.fit.stretch) and is_welded(pick, @yard) } {
      identical(
        @yard.objects.get(id),
        some(Object { ..object, place: :river(Drift.falling(fit.pose, @now)) }),
      )
    } else {
      may_become(object, @yard.objects.get(id))
    }
  }

  claim every id, object in @yard.objects {
    (old @yard).objects.has(id) or object.place is not :sculpture(_)
  }

  claim every seed in old @yard.used { @yard.used.has(seed) }

  // A new load is a close match at the chosen setting.
  claim every id, object in @yard.objects {
    if object.place is :crane(fit) {
      identical((old @yard).objects.get(id), some(object)) or fit.tolerance == @tolerance
    }
  }

  // A pick keeps its turn until it's welded, just where its ghost was.
  claim if old @crane.duty is :carrying(job, _) and is_welded(job, @yard) {
    identical(@picks, (old @picks).filter(pick => pick.id != job.id))
  } else {
    identical(@picks, old @picks)
  }

  // The oldest pick is the next thing lifted, and it's lifted as soon as the magnet gets there.
  claim if (old @picks).first() is some(pick) and @crane.duty is :carrying(job, _) {
    old @crane.duty is :carrying(_, _) or identical(job, pick)
  }

  claim if not (old @picks).is_empty() and not ((old @crane).progress(@now) < 1.0) {
    match old @crane.duty {
      :waiting => @crane.duty is :fetching(_) or @crane.duty is :carrying(_, _)
      :welding(_) => @crane.duty is :fetching(_)
      :fetching(_) => @crane.duty is :carrying(_, _)
      :carrying(job, _) => is_welded(job, @yard)
    }
  }

  // Nothing is lifted for a pick's stretch behind its back, so only what was marked can fall.
  claim every pick in old @picks {
    every id, object in @yard.objects {
      if id != pick.id and object.covers(pick.fit.stretch) and (old @yard).is_moored(pick.id) {
        (old @yard).objects.get(id) is some(was) and was.covers(pick.fit.stretch)
      }
    }
  }

  // While a stretch holds out, it gets one whole piece of a kind that wasn't rejected, or nothing.
  claim every holdout in old @holdouts {
    every _, object in @yard.objects {
      if @now < holdout.until
          and object.fit() is some(fit)
          and fit.stretch.overlaps(holdout.stretch) {
        fit.stretch == holdout.stretch and not holdout.refused.has(object.scrap.kind)
      }
    }
  }

  // It holds out until then, or until its time is up, and no longer.
  claim identical(@now, old @now + seconds)
  claim every holdout in @holdouts { @now < holdout.until and is_among(holdout, old @holdouts) }
  claim every holdout in old @holdouts {
    if @now < holdout.until {
      is_among(holdout, @holdouts)
        or any _, object in @yard.objects { object.covers(holdout.stretch) }
    }
  }

  @now += seconds
  @tip.restock(edit @yard, @now, @unmatched, @holdouts, @tolerance)
  @end_waits()
  if @crane.progress(@now) < 1.0 { return }

  match copy @crane.duty {
    :fetching(job) => @lift(job)
    :carrying(job, _) => @weld(job)
    :welding(_) | :waiting => {
      @wash_away()
      @crane.park(@now)
      @replan()
    }
  }
}

spec fn is_welded(pick: Job, yard: Yard) -> Bool {
  identical(yard.objects.get(pick.id)?.place, some(Place.sculpture(pick.fit)))
}

// Left alone, an object keeps its shape, and goes only from the river to the crane to the
// sculpture, or else out of sight.
spec fn may_become(before: Object, after: Object?) -> Bool {
  object = after else return before.place is :river(_)
  identical(object.scrap, before.scrap) and match (before.place, object.place) {
    (:river(_), :crane(_)) => before.is_fresh()
    (:crane(planned), :sculpture(fit)) => identical(fit, planned)
    else => identical(object.place, before.place)
  }
}

fn Works.wash_away(edit self) {
  claim identical(self, Works { ..old self, yard: @yard })
  claim identical(@yard.lines, old @yard.lines) and identical(@yard.used, old @yard.used)
  claim every id, object in @yard.objects { identical((old @yard).objects.get(id), some(object)) }
  claim every id, object in old @yard.objects {
    @yard.objects.has(id) or (object.place is :river(drift) and drift.is_gone(@now))
  }

  for id in @yard.objects.keys() {
    if @object(id).place is :river(drift) and drift.is_gone(@now) { @yard.wash_away(id) }
  }
}
