// Rejecting a piece, and the wait for a better one that follows.
part of works

// Drops a welded piece in the river. Its stretch holds out for a better one, and is then refitted.
// A piece that a pick has marked starts no wait.
pub fn Works.reject(edit self, id: Int) {
  claim @tolerance == old @tolerance and identical(@yard.used, old @yard.used)
  claim if (old @yard).objects.get(id)?.place is some(:sculpture(fit)) {
    only_moved(old @yard, @yard, id, :river(Drift.falling(fit.pose, @now)))
      and every other, object in @yard.objects {
        not object.covers(fit.stretch) or any pick in @picks { pick.id == other }
      }
  } else {
    identical(self, old self)
  }

  claim identical(@now, old @now) and identical(@picks, old @picks)
  claim if (old @yard).objects.get(id) is some(object)
      and object.place is :sculpture(fit)
      and after_rejection(old @holdouts, fit.stretch, object.scrap.kind, @now) returns waiting {
    is_marked = any pick in @picks { object.covers(pick.fit.stretch) }
    identical(@holdouts, if is_marked { old @holdouts } else { waiting })
  }

  some(Object { scrap, place: :sculpture(fit) }) = copy @yard.objects.get(id) else return
  @yard.send_back(id, fit.pose, @now)
  if not @picks.any(pick => pick.fit.stretch.overlaps(fit.stretch)) {
    @holdouts = after_rejection(@holdouts, fit.stretch, scrap.kind, @now)
  }

  @latest = fit.stretch
  @replan()
}

fn Works.end_waits(edit self) {
  if @holdouts.all(holdout => @now < holdout.until) { return }
  now = @now
  @holdouts.retain(holdout => now < holdout.until)
  if @crane.duty is :waiting { @replan() }
}

spec fn is_among(holdout: Holdout, holdouts: [Holdout]) -> Bool {
  any other in holdouts { identical(other, holdout) }
}
