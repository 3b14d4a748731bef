// Drawing and rubbing out, and what's lost with a line.
part of works

// Makes these the only lines on the wall. One that's there already keeps its pieces.
pub fn Works.redraw(edit self, lines: [Line]) {
  claim @tolerance == old @tolerance and identical(@yard.used, old @yard.used)
  claim every line in lines {
    any _, drawn in @yard.lines { is_same(drawn, line) }
  }

  claim every _, drawn in @yard.lines {
    any line in lines { is_same(drawn, line) }
  }

  claim every id, line in old @yard.lines {
    if lines.has(line) { identical(@yard.lines.get(id), some(line)) }
  }

  // The picks for the other lines are cancelled, and the rest keep their turn.
  claim identical(
    @picks,
    (old @picks).filter(
      pick => (old @yard).lines.get(pick.fit.stretch.line) is some(line) and lines.has(line)
    ),
  )

  // The pieces of the other lines fall, and no other object moves or appears.
  claim only_dropped(
    old @yard,
    @yard,
    old @picks,
    @now,
    id => (old @yard).lines.get(id) is some(line) and not lines.has(line),
  )

  // A wait ends only with its line.
  claim identical(@now, old @now)
    and every holdout in @holdouts { is_among(holdout, old @holdouts) }
  claim every holdout in old @holdouts {
    if (old @yard).lines.get(holdout.stretch.line) is some(line) and lines.has(line) {
      is_among(holdout, @holdouts)
    }
  }

  before = copy @yard.lines
  for id, line in before {
    invariant only_dropped(old @yard, @yard, old @picks, @now, other => not @yard.lines.has(other))
    invariant identical(@picks, (old @picks).filter(pick => @yard.lines.has(pick.fit.stretch.line)))
    invariant every other: Int {
      stays = before.get(other) is some(drawn) and (_rest.has(other) or lines.has(drawn))
      identical(@yard.lines.get(other), if stays { before.get(other) } else { none })
    }

    invariant every holdout in @holdouts { is_among(holdout, old @holdouts) }
    invariant every holdout in old @holdouts {
      if @yard.lines.has(holdout.stretch.line) { is_among(holdout, @holdouts) }
    }

    spec earlier = @yard.lines
    if not lines.has(line) {
      @rub_out(id)
      proof cancelling_by_line_is_one_filter(old @picks, earlier, @yard.lines, id)
    }
  }

  for i, line in lines {
    // The prover can find this by itself, but only after a long search.
    invariant every done in lines[..i] {
      any _, drawn in @yard.lines { is_same(drawn, done) }
    }

    if @yard.lines.any((_, other) => other == line) { continue }
    @latest = Stretch { line: @yard.draw(line), from: 0, to: line.steps() }
  }

  @replan()
}

// `redraw` cancels the picks one line at a time, but claims that it filters them just once. This
// shows that the two come to the same, which takes an induction that the prover won't find alone.
proof fn cancelling_by_line_is_one_filter(
  picks: [Job],
  before: Map<Int, Line>,
  after: Map<Int, Line>,
  gone: Int,
) {
  require every id: Int { after.has(id) == (before.has(id) and id != gone) }

  claim identical(
    picks
      .filter(pick => before.has(pick.fit.stretch.line))
      .filter(pick => pick.fit.stretch.line != gone),
    picks.filter(pick => after.has(pick.fit.stretch.line)),
  )

  if picks.size > 0 {
    cancelling_by_line_is_one_filter(picks[..picks.size - 1], before, after, gone)
  }
}

// A float that isn't a number doesn't equal itself.
spec fn is_same(a: Line, b: Line) -> Bool { a == b or identical(a, b) }

// Whatever was for a line that's gone has fallen in the river or been cast off, and the rest is as
// it was.
spec fn only_dropped(
  before: Yard,
  after: Yard,
  picks: [Job],
  time: F64,
  is_gone: fn(Int) -> Bool,
) -> Bool {
  (every id, _ in after.objects { before.objects.has(id) }) and every id, object in before.objects {
    after.objects.get(id) is some(now)
      and if object.fit() is some(fit) and is_gone(fit.stretch.line) {
        identical(now.scrap, object.scrap) and now.place is :river(_) and not now.is_fresh()
      } else if any pick in picks { pick.id == id and is_gone(pick.fit.stretch.line) } {
        identical(now, with_mooring(object, false, time))
      } else {
        identical(now, object)
      }
  }
}

fn Works.rub_out(edit self, line: Int) {
  claim @tolerance == old @tolerance and identical(@yard.used, old @yard.used)
  claim not @yard.lines.has(line) and same_other_lines(old @yard, @yard, line)
  claim only_dropped(old @yard, @yard, old @picks, @now, other => other == line)
  claim identical(@picks, (old @picks).filter(pick => pick.fit.stretch.line != line))
  claim identical(@now, old @now)
  claim identical(@holdouts, (old @holdouts).filter(holdout => holdout.stretch.line != line))

  @call_off(line)
  @holdouts.retain(holdout => holdout.stretch.line != line)
  @yard.rub_out(line, @now)
}

// Drops the load and cancels the picks that are bound for a line.
fn Works.call_off(edit self, line: Int) {
  claim @tolerance == old @tolerance and identical(@now, old @now)
  claim identical(@yard.lines, old @yard.lines) and identical(@yard.used, old @yard.used)
  claim identical(@holdouts, old @holdouts)
  claim identical(@picks, (old @picks).filter(pick => pick.fit.stretch.line != line))
  claim every id, _ in @yard.objects { (old @yard).objects.has(id) }
  claim every id, object in old @yard.objects {
    @yard.objects.get(id) is some(now)
      and if object.place is :crane(fit) and fit.stretch.line == line {
        identical(now.scrap, object.scrap) and now.place is :river(_) and not now.is_fresh()
      } else if any pick in old @picks { pick.id == id and pick.fit.stretch.line == line } {
        identical(now, with_mooring(object, false, @now))
      } else {
        identical(now, object)
      }
  }

  // This follows from that, but without it the proof takes several times as long.
  claim if @crane.duty is :carrying(job, _) { job.fit.stretch.line != line }

  @drop_plan()
  if copy @crane.duty is :carrying(job, _) and job.fit.stretch.line == line {
    @yard.send_back(job.id, @pose_of(@object(job.id)), @now)
    @crane.park(@now)
  }

  @picks.retain(pick => pick.fit.stretch.line != line)
  moor_picks(edit @yard, @picks, @now)
}
