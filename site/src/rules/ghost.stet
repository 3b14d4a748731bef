// Where an object that's chosen by hand would go.
import ./chalk { Line, Stretch }
import ./fit { Fit, Tolerance, best_fit }
import ./planner { Job }
import ./pointing { Aim, parts_in_step }
import ./scrap { Scrap }
import ./yard { Yard }

// How the object would be welded, or none if it doesn't fit there.
pub fn ghost_at(yard: Yard, scrap: Scrap, aim: Aim, tolerance: Tolerance) -> Fit? {
  claim if result is some(fit) {
    fit.tolerance == tolerance
      and includes(fit.stretch, aim)
      and yard.lines.get(aim.line) is some(line)
      and fit.is_close(scrap, line)
  }

  // No stretch that would do is passed over for a worse one, or for none.
  claim every other: Stretch {
    if would_do(other, yard, scrap, aim, tolerance) {
      result is some(fit) and is_no_worse(fit.stretch, other, yard, aim)
    }
  }

  line = try yard.lines.get(aim.line)
  var best: Fit? = none
  for from in max(aim.step + 1 - scrap.steps(), 0)
      ..min(aim.step, line.steps() - scrap.steps()) + 1 {
    invariant if best is some(fit) { fit.stretch.from < from }
    invariant every other: Stretch {
      if other.from < from and would_do(other, yard, scrap, aim, tolerance) {
        best is some(fit) and is_no_worse(fit.stretch, other, yard, aim)
      }
    }

    stretch = Stretch { line: aim.line, from, to: from + scrap.steps() }
    fit = best_fit(scrap, line, stretch, tolerance) else continue
    if best is some(other)
        and drawbacks(other.stretch, yard, aim) <= drawbacks(stretch, yard, aim) {
      continue
    }

    best = fit
  }

  best
}

// How many pieces a stretch overlaps, and then how far its middle is from the aim.
fn drawbacks(stretch: Stretch, yard: Yard, aim: Aim) -> (Int, Int) {
  middle = (stretch.from + stretch.to) * (parts_in_step / 2)
  (
    yard.objects.count((_, object) => object.covers(stretch)),
    (middle - aim.step * parts_in_step - aim.parts).abs(),
  )
}

spec fn includes(stretch: Stretch, aim: Aim) -> Bool {
  stretch.line == aim.line and stretch.from <= aim.step < stretch.to
}

spec fn would_do(
  stretch: Stretch,
  yard: Yard,
  scrap: Scrap,
  aim: Aim,
  tolerance: Tolerance,
) -> Bool {
  includes(stretch, aim)
    and yard.lines.get(aim.line) is some(line)
    and stretch.to <= line.steps()
    and stretch.steps() == scrap.steps()
    and best_fit(scrap, line, stretch, tolerance) is not none
}

// The fewest pieces come first, then the nearest middle, and then the earliest.
spec fn is_no_worse(a: Stretch, b: Stretch, yard: Yard, aim: Aim) -> Bool {
  under_a = yard.objects.count((_, object) => object.covers(a))
  under_b = yard.objects.count((_, object) => object.covers(b))
  off_a = (500 * (a.from + a.to) - 1000 * aim.step - aim.parts).abs()
  off_b = (500 * (b.from + b.to) - 1000 * aim.step - aim.parts).abs()
  if under_a != under_b {
    under_a < under_b
  } else if off_a != off_b {
    off_a < off_b
  } else {
    a.from <= b.from
  }
}

// The ids of the pieces that are to fall for a ghost or a pick. The crane's load may be one.
pub fn marked_by(yard: Yard, job: Job) -> List<Int> {
  claim every id: Int {
    result.has(id)
      == (id != job.id and yard.objects.get(id) is some(object) and object.covers(job.fit.stretch))
  }

  yard.objects.filter((id, object) => id != job.id and object.covers(job.fit.stretch)).keys()
}

// The parts of the drawing where the object would fit. Places that overlap are run together.
pub fn places_for(yard: Yard, scrap: Scrap, tolerance: Tolerance) -> List<Stretch> {
  var places = List<Stretch>()
  for id, line in yard.lines {
    for to in scrap.steps()..=line.steps() {
      stretch = Stretch { line: id, from: to - scrap.steps(), to }
      if best_fit(scrap, line, stretch, tolerance) is none { continue }
      if copy places.last() is some(last) and (last.overlaps(stretch) or last.adjoins(stretch)) {
        places[places.size - 1] = Stretch { ..last, to }
      } else {
        places.push(stretch)
      }
    }
  }

  places
}
