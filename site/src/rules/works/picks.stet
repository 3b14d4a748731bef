// Making a pick by hand, and cancelling one by a click or by a new setting.
part of works

// Moors an object, for the crane to weld where the fit says. This ends any wait that it overlaps,
// and cancels any moored pick that it overlaps or that has the same object.
pub fn Works.pick(edit self, id: Int, fit: Fit) {
  claim @tolerance == old @tolerance and identical(@now, old @now)
  claim if fit.tolerance == @tolerance and (old @yard).suits(id, fit) {
    staying = (old @picks).filter(
      pick => not (old @yard).is_moored(pick.id)
        or (pick.id != id and not pick.fit.stretch.overlaps(fit.stretch))
    )
    identical(@picks, staying + [Job { id, fit }])
      and identical(
        @holdouts,
        (old @holdouts).filter(holdout => not holdout.stretch.overlaps(fit.stretch)),
      )
      and only_moored(old @yard, @yard, @picks, @now)
  } else {
    identical(self, old self)
  }

  if fit.tolerance != @tolerance or not @yard.suits(id, fit) { return }
  @drop_plan()
  @holdouts.retain(holdout => not holdout.stretch.overlaps(fit.stretch))
  @picks = @picks.filter(
    pick => not @yard.is_moored(pick.id)
      or (pick.id != id and not pick.fit.stretch.overlaps(fit.stretch))
  )
  @picks.push(Job { id, fit })
  moor_picks(edit @yard, @picks, @now)
  @replan()
}

// Lets a moored object drift on. It's too late for that once it has been lifted.
pub fn Works.cancel_pick(edit self, id: Int) {
  claim @tolerance == old @tolerance and identical(@now, old @now)
  claim identical(@holdouts, old @holdouts)
  claim if (old @yard).is_moored(id) {
    identical(@picks, (old @picks).filter(pick => pick.id != id))
      and only_moored(old @yard, @yard, @picks, @now)
  } else {
    identical(self, old self)
  }

  if not @yard.is_moored(id) { return }
  @drop_plan()
  @picks.retain(pick => pick.id != id)
  moor_picks(edit @yard, @picks, @now)
  @replan()
}

// A pick that's still moored is cancelled if it isn't close enough at the new setting.
pub fn Works.set_tolerance(edit self, tolerance: Tolerance) {
  claim @tolerance == tolerance and only_moored(old @yard, @yard, @picks, @now)
  claim identical(@holdouts, old @holdouts) and identical(@now, old @now)
  claim identical(@picks, (old @picks).filter_map(pick => at_setting(pick, old @yard, tolerance)))

  // What was planned at the old setting has to go first.
  @drop_plan()
  @tolerance = tolerance
  @picks = @picks.filter_map(pick => at_setting(pick, @yard, tolerance))
  moor_picks(edit @yard, @picks, @now)
  @replan()
}

fn at_setting(pick: Job, yard: Yard, tolerance: Tolerance) -> Job? {
  claim if yard.objects.get(pick.id) is some(object)
      and object.is_moored()
      and object.is_fresh()
      and yard.lines.get(pick.fit.stretch.line) is some(line) {
    judged = Fit { ..pick.fit, tolerance }
    identical(
      result,
      if judged.is_close(object.scrap, line) { some(Job { ..pick, fit: judged }) } else { none },
    )
  }

  if not yard.is_moored(pick.id) { return pick }
  fit = Fit { ..pick.fit, tolerance }
  if yard.suits(pick.id, fit) { Job { id: pick.id, fit } } else { none }
}

// Brings the moorings into line with the picks, once those have changed. It can't be a method,
// since the claims on Works don't hold until it's done.
fn moor_picks(edit yard: Yard, picks: [Job], now: F64) {
  claim only_moored(old yard, yard, picks, now)

  // This follows from that, but the prover needs it to see that each pick is still ready.
  claim every pick in picks {
    if (old yard).suits(pick.id, pick.fit) {
      yard.is_moored(pick.id) and yard.suits(pick.id, pick.fit)
    }
  }

  // So does this, which spares it a long search to see that the crane's load is left alone.
  claim every id, object in old yard.objects {
    if object.place is :crane(_) { identical(yard.objects.get(id), some(object)) }
  }

  yard.moor_only(picks.map(pick => pick.id), now)
}

// Nothing has changed, except that just the picks are moored. The wall is as it was.
spec fn only_moored(before: Yard, after: Yard, picks: [Job], now: F64) -> Bool {
  identical(after.lines, before.lines)
    and identical(after.used, before.used)
    and (every id, _ in after.objects { before.objects.has(id) })
    and every id, object in before.objects {
      is_picked = any pick in picks { pick.id == id }
      identical(after.objects.get(id), some(with_mooring(object, is_picked, now)))
    }
}
