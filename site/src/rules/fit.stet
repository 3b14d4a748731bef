// Comparing one object with one stretch of chalk.
import json { Json }
import ./chalk { Line, Stretch, step }
import ./geometry { Point, Pose }
import ./scrap { Scrap }

// A weld is a blob on the line. Both ends of a piece have to come this near the middle of one.
// It's just over half a step, so that a nut can fill a step even where the line doubles back.
pub const weld_reach = step / 2.0 + 0.001

// How far a piece may stray from the line, between its ends.
pub table Tolerance | label: Str | limit: F64 {
  fussy             | "Fussy"    | 2.5
  fair              | "Fair"     | 4.5
  loose             | "Loose"    | 9.0
}

pub Tolerance is Json

// How an object lies along a stretch. If it's reversed, its spine runs against the line.
pub data Fit {
  stretch: Stretch,
  pose: Pose,
  is_reversed: Bool,
  tolerance: Tolerance,
  // Its best pose the other way round, which may not be close enough.
  other_pose: Pose,
  // Whether it faces the other way from how it was welded.
  is_turned: Bool = false,
}

// The same object, end for end. The two poses only change places, so a second turn is exact.
pub fn Fit.turned(self) -> Fit {
  claim result.stretch == @stretch and result.tolerance == @tolerance
  claim result.is_reversed != @is_reversed

  Fit {
    ..self,
    pose: @other_pose,
    other_pose: @pose,
    is_reversed: not @is_reversed,
    is_turned: not @is_turned,
  }
}

// This is what "close enough" means.
pub fn Fit.is_close(self, scrap: Scrap, line: Line) -> Bool {
  claim result == lies_along(self, scrap.spine, line.points)

  // A piece is never stretched to fill its place, and each of its welds gets an end of its own.
  claim if result {
    @stretch.to - @stretch.from == scrap.spine.size - 1
      and @stretch.to < line.points.size
      and joins(scrap.spine, @pose, line.points[@stretch.from], line.points[@stretch.to])
  }

  // Which end is at which weld follows from whether it's reversed. The first claim says so too, but
  // the proof of `Yard.turn` needs it in these words.
  claim if result {
    (first, last) = (line.points[@stretch.from], line.points[@stretch.to])
    if @is_reversed {
      runs(scrap.spine, @pose, last, first)
    } else {
      runs(scrap.spine, @pose, first, last)
    }
  }

  if @stretch.to > line.steps() or @stretch.steps() != scrap.steps() { return false }
  strays = @strays(scrap, line)
  strays[0] <= weld_reach
    and strays[scrap.steps()] <= weld_reach
    and strays[1..scrap.steps()].all(stray => stray <= @tolerance.limit)
}

// The rule again, with figures of its own, so that a slip in the code or the table can't change it.
spec fn lies_along(fit: Fit, spine: [Point], chalk: [Point]) -> Bool {
  (from, to) = (fit.stretch.from, fit.stretch.to)
  most_between_ends = match fit.tolerance {
    :fussy => 2.5
    :fair => 4.5
    :loose => 9.0
  }

  to - from == spine.size - 1 and to < chalk.size and every i in 0..spine.size {
    stray =
      fit.pose.place(spine[i]).distance_to(chalk[if fit.is_reversed { to - i } else { from + i }])
    stray <= if i == 0 or i == spine.size - 1 { 4.001 } else { most_between_ends }
  }
}

spec fn joins(spine: [Point], pose: Pose, weld: Point, other_weld: Point) -> Bool {
  (head, tail) = (pose.place(spine[0]), pose.place(spine[spine.size - 1]))
  (reaches(head, weld) and reaches(tail, other_weld))
    or (reaches(tail, weld) and reaches(head, other_weld))
}

pub spec fn swaps_ends(
  spine: [Point],
  before: Pose,
  after: Pose,
  chalk: [Point],
  stretch: Stretch,
) -> Bool {
  (first, last) = (chalk[stretch.from], chalk[stretch.to])
  (runs(spine, before, first, last) and runs(spine, after, last, first))
    or (runs(spine, before, last, first) and runs(spine, after, first, last))
}

spec fn runs(spine: [Point], pose: Pose, from: Point, to: Point) -> Bool {
  reaches(pose.place(spine[0]), from) and reaches(pose.place(spine[spine.size - 1]), to)
}

spec fn reaches(end: Point, weld: Point) -> Bool { end.distance_to(weld) <= weld_reach }

// The distance from each point of the spine to its point of the line.
pub fn Fit.strays(self, scrap: Scrap, line: Line) -> List<F64> {
  List.filled_by(scrap.spine.size, i => {
    on_line = if @is_reversed { @stretch.to - i } else { @stretch.from + i }
    @pose.place(scrap.spine[i]).distance_to(line.points[on_line])
  })
}

// Turns and flips an object to suit a stretch, and gives none if it still isn't close enough.
pub fn best_fit(scrap: Scrap, line: Line, stretch: Stretch, tolerance: Tolerance) -> Fit? {
  require stretch.to <= line.steps(), stretch.steps() == scrap.steps()

  claim if result is some(found) {
    found.is_close(scrap, line) and found.stretch == stretch and found.tolerance == tolerance
  }

  chalk = line.points[stretch.from..stretch.to + 1]
  if not could_match(scrap.spine, chalk, tolerance) { return none }
  forward = align(scrap.spine, chalk, false)
  backward = align(scrap.spine, chalk, true)
  is_reversed = backward.agreement > forward.agreement
  pose = if is_reversed { backward.pose } else { forward.pose }
  other_pose = if is_reversed { forward.pose } else { backward.pose }
  fit = Fit { stretch, pose, is_reversed, tolerance, other_pose }
  if fit.is_close(scrap, line) { fit } else { none }
}

// A saved piece is fitted again as Loose, which finds it in just the pose that it was welded in.
pub proof fn loose_finds_the_same(
  scrap: Scrap,
  line: Line,
  stretch: Stretch,
  tolerance: Tolerance,
) {
  require stretch.to <= line.steps(), stretch.steps() == scrap.steps()

  claim if best_fit(scrap, line, stretch, tolerance) returns some(welded)
      and best_fit(scrap, line, stretch, :loose) returns loaded {
    identical(loaded, some(Fit { ..welded, tolerance: :loose }))
  }
}

// No pose changes the distance between an object's ends, or how far its middle bulges from them.
// Comparing those two rules out most pairs cheaply.
fn could_match(spine: [Point], chalk: [Point], tolerance: Tolerance) -> Bool {
  (span(spine) - span(chalk)).abs() <= 2.0 * weld_reach
    and (bulge(spine) - bulge(chalk)).abs() <= weld_reach + tolerance.limit
}

fn span(path: [Point]) -> F64 { path[0].distance_to(path[path.size - 1]) }

fn bulge(path: [Point]) -> F64 {
  middle = path[(path.size - 1) / 2].toward(path[path.size / 2], 0.5)
  middle.distance_to(path[0].toward(path[path.size - 1], 0.5))
}

// The higher the agreement, the less the object strays.
data Alignment { pose: Pose, agreement: F64 }

// Finds the pose with the least weighted sum of squared strays, by Procrustes analysis.
fn align(spine: [Point], chalk: [Point], is_reversed: Bool) -> Alignment {
  (spine_center, chalk_center) = (center(spine), center(chalk))
  var along = Point(0.0, 0.0), across = Point(0.0, 0.0)
  for i, point in spine {
    from = (point - spine_center) * weight(i, spine.size)
    to = chalk[if is_reversed { chalk.size - 1 - i } else { i }] - chalk_center
    along += to * from.x
    across += to * from.y
  }

  plain_turn = Point(along.x + across.y, along.y - across.x)
  flipped_turn = Point(along.x - across.y, along.y + across.x)
  is_flipped = flipped_turn.length() > plain_turn.length()
  turn = if is_flipped { flipped_turn } else { plain_turn }
  turned = Pose { at: Point(0.0, 0.0), degrees: turn.degrees(), is_flipped }
  pose = Pose { ..turned, at: chalk_center - turned.place(spine_center) }
  Alignment { pose, agreement: turn.length() }
}

// The ends count for more, since they have to meet the next piece.
fn weight(index: Int, count: Int) -> F64 {
  if index == 0 or index == count - 1 { 3.0 } else { 1.0 }
}

fn center(path: [Point]) -> Point {
  var sum = Point(0.0, 0.0), total = 0.0
  for i, point in path {
    sum += point * weight(i, path.size)
    total += weight(i, path.size)
  }

  sum / total
}
