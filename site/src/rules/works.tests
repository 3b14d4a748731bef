// The helpers that the parts' tests in works/ share, and tests of the works as a whole.
import ./ghost { ghost_at, marked_by }
import ./keepsake { Keepsake, KeptLine }
import ./pointing { Aim }
import ./samples { finishes, is_finished, level_line }
import ./scrap { Kind, Scrap }

fn scribble(corners: [(i8, i8)]) -> Line {
  Line.along(corners.map(((x, y)) => Point(700.0 + F64(x), 300.0 + F64(y))))
}

fn with_sculpture(line: KeptLine, seed: Int = 0) -> Works {
  Works(seed, yard: Keepsake { lines: [line] }.rebuild())
}

fn run(edit works: Works, seconds: Int) {
  for _ in 0..seconds * 5 { works.advance(0.2) }
}

fn next_load(edit works: Works) -> Job {
  for _ in 0..1000 {
    was_carrying = works.crane.duty is :carrying(_, _)
    works.advance(0.1)
    if not was_carrying and works.crane.duty is :carrying(job, _) { return job }
  }

  panic("nothing was lifted")
}

fn weld_load(edit works: Works) {
  while works.crane.duty is :carrying(_, _) { works.advance(0.1) }
}

// The kind and the length of each piece that's lifted in this time.
fn lifts(edit works: Works, seconds: F64) -> List<(Kind, Int)> {
  var loads = Map<Int, (Kind, Int)>()
  end = works.now + seconds
  while works.now < end {
    works.advance(0.125)
    if works.crane.duty is :carrying(job, _) {
      loads[job.id] = (works.object(job.id).scrap.kind, job.fit.stretch.steps())
    }
  }

  loads.values()
}

fn reject_all(edit works: Works) {
  for (id, _) in welded(works) { works.reject(id) }
}

// Floats an object down the fastest lane.
fn float(edit works: Works, seed: Int, x: F64 = 700.0) -> Int {
  drift = Drift { lane: river.lanes[2], x, since: works.now }
  works.yard.launch(Scrap(seed), drift) else panic("it's here already")
}

// Picks an object for the middle of a step, which is on the newest line unless another is named.
fn pick_at(edit works: Works, id: Int, step: Size, line: Int? = none) -> Job {
  aim = Aim { line: line else works.yard.lines.keys()[works.yard.lines.size - 1], step, parts: 500 }
  fit = ghost_at(works.yard, works.object(id).scrap, aim, works.tolerance) else panic("no ghost")
  works.pick(id, fit)
  Job { id, fit }
}

fn pick_new(edit works: Works, seed: Int, step: Size) -> Job {
  id = float(edit works, seed)
  pick_at(edit works, id, step)
}

fn welded(works: Works) -> List<(Int, Fit)> {
  var pieces = List<(Int, Fit)>()
  for id, object in works.yard.objects {
    if object.place is :sculpture(fit) { pieces.push((id, fit)) }
  }

  pieces
}

fn spans(works: Works) -> List<(Int, Int)> {
  welded(works).map(((_, fit)) => (Int(fit.stretch.from), Int(fit.stretch.to))).sorted()
}

fn held_steps(works: Works) -> List<(Int, Int)> {
  works.holdouts.map(holdout => (Int(holdout.stretch.from), Int(holdout.stretch.to)))
}

fn marked_seeds(works: Works, pick: Job) -> List<Int> {
  marked_by(works.yard, pick).map(id => works.object(id).scrap.seed)
}

test "any scribble ends up as metal from end to end" (seed: u8, corners: [(i8, i8); 5]) {
  var works = Works(seed)
  line = scribble(corners)
  works.redraw([line])
  expect finishes(edit works)
  expect welded(works).sum(((_, fit)) => fit.stretch.steps()) == line.steps()
}

test "a line that doubles back on itself is finished too" {
  var works = Works(0)
  works.set_tolerance(each(Tolerance.fussy, Tolerance.fair))
  works.redraw([scribble([(0, 0), (i8(each(5..30)), 9), (0, 0)])])
  expect finishes(edit works)
}

test "a river that's made again from the same seed has none of the sculpture's pieces" {
  var works = Works(2)
  works.redraw([level_line(50)])
  expect finishes(edit works)

  works = Works(2, yard: Keepsake(works.yard).rebuild())
  seeds = works.yard.objects.values().map(object => object.scrap.seed)
  expect is_finished(works) and seeds.size > 40 and Set.of(seeds).size == seeds.size
}

test "a rejected piece isn't welded again after a reload, even if the river repeats itself" {
  var works = Works(2)
  works.redraw([level_line(50)])
  expect finishes(edit works)
  id = welded(works)[0].0
  rejected = copy works.object(id).scrap
  works.reject(id)

  works = Works(2, yard: Keepsake(works.yard).rebuild())
  expect finishes(edit works)
  expect welded(works).all(((other, _)) => works.object(other).scrap != rejected)
}
