import ./geometry { Point }
import ./samples { bar, level_line, whole }
import ./scrap { shaped }

fn offers_of(objects: [Scrap]) -> List<Offer> {
  List.filled_by(objects.size, id => Offer { id, scrap: objects[id] })
}

fn chosen(line: Line, objects: [Scrap]) -> List<Int> {
  divide(line, whole(line), offers_of(objects), :fair).map(job => job.id)
}

test "a line is divided among the pieces that add up to it, and not the longest" {
  expect chosen(level_line(12), [bar(9), bar(7), bar(5)]).sorted() == [1, 2]
}

test "one long piece beats several short ones" {
  expect chosen(level_line(12), [bar(4), bar(4), bar(12), bar(4)]) == [2]
}

test "the closer of two matches is chosen" {
  var spine = copy bar(8).spine
  spine[4].y += 3.0
  dented = shaped(spine)
  expect chosen(level_line(8), [dented]) == [0]
  expect chosen(level_line(8), [dented, bar(8)]) == [1]
  expect chosen(level_line(8), [bar(8), dented]) == [0]
}

test "an object is planned once, and the rest stays as chalk" {
  expect chosen(level_line(30), [bar(6)]) == [0]
  expect chosen(level_line(30), []) == []
}

test "a nut closes a hole, but isn't spent on a long line" {
  expect chosen(level_line(7), [bar(6), bar(1)]).sorted() == [0, 1]
  expect chosen(level_line(20), [bar(1)]) == []
}

test "the bent piece goes on the corner" {
  line = Line.along([Point(0.0, 0.0), Point(81.0, 0.0), Point(81.0, 65.0)])
  elbow = shaped(line.points[7..14])
  expect chosen(line, [bar(5), elbow, bar(7)]) == [2, 1, 0]
}

fn curve(seed: Int) -> Line { Line.along(Scrap(seed).spine.map(point => point * 1.3)) }

test "jobs are close, in order, inside their gap and of different objects" (seed: u16) {
  line = Line.along(Scrap(seed).spine.map(point => point * 4.0))
  gap = Stretch { line: 3, from: 1, to: line.steps() - 1 }
  offers = offers_of(List.filled_by(30, i => Scrap(Int(seed) + i)))
  jobs = divide(line, gap, offers, :fair)
  expect Set.of(jobs.map(job => job.id)).size == jobs.size
  var reached = gap.from
  for job in jobs {
    expect job.fit.is_close(offers[job.id].scrap, line) and job.fit.stretch.line == 3
    expect reached <= job.fit.stretch.from and job.fit.stretch.to <= gap.to
    reached = job.fit.stretch.to
  }
}

// Tries every way to finish the line, with any number of each object.
fn least_cost(line: Line, objects: [Scrap], from: Int, is_in_hole: Bool) -> F64 {
  if from == line.steps() { return 0.0 }
  var least = (if is_in_hole { 1.0 } else { 4.0 }) + least_cost(line, objects, from + 1, true)
  for scrap in objects {
    to = from + scrap.steps()
    if to > line.steps() { continue }
    fit = best_fit(scrap, line, Stretch { line: 0, from, to }, :fair) else continue
    least = min(least, cost_of(fit, scrap, line) + least_cost(line, objects, to, false))
  }

  least
}

test "with plenty of each object, the plan is as good as trying every division" {
  for seed in 0..60 {
    line = curve(seed)
    if line.steps() > 15 { continue }
    objects = List.filled_by(8, i => Scrap(seed * 8 + i + 100)).filter(it => it.steps() > 1)
    offers = offers_of(objects.flat_map(scrap => List.filled(7, scrap)))
    var cost = 0.0, reached = 0
    for job in divide(line, whole(line), offers, :fair) {
      if reached < job.fit.stretch.from { cost += 3.0 + F64(job.fit.stretch.from - reached) }
      cost += cost_of(job.fit, offers[job.id].scrap, line)
      reached = job.fit.stretch.to
    }

    if reached < line.steps() { cost += 3.0 + F64(line.steps() - reached) }
    expect cost.is_near(least_cost(line, objects, 0, false), 1e-9)
  }
}

test "a stretch that holds out gets the closest whole piece of a kind that it doesn't refuse" {
  var spine = copy bar(8).spine
  spine[4].y += 3.0
  line = level_line(8)
  offers = offers_of([bar(4), shaped(spine), bar(8), shaped(spine), bar(9)])
  holdout = Holdout { stretch: whole(line), refused: [:can], until: 15.0 }
  expect whole_match(line, holdout, offers, :fair)?.id == 2
  expect whole_match(line, holdout, offers[..2], :fair)?.id == 1
  expect whole_match(line, holdout, offers[..2], :fussy) is none
  expect whole_match(line, Holdout { ..holdout, refused: [:can, :bolt] }, offers, :fair) is none
}
