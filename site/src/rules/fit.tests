import ./samples { bar, level_line, whole }

test "an object fits its own outline exactly, however that lies" (
  seed: u16,
  degrees: i16,
  is_flipped: Bool,
  is_reversed: Bool,
) {
  scrap = Scrap(seed)
  pose = Pose { at: Point(300.0, 200.0), degrees: F64(degrees), is_flipped }
  outline = scrap.spine.map(point => pose.place(point))
  line = Line { points: if is_reversed { outline.reversed() } else { outline } }
  fit = best_fit(scrap, line, whole(line), :fussy) else panic("it didn't fit")
  expect fit.strays(scrap, line).all(stray => stray < 1e-6)
}

fn line_with_bump(at: Int, height: F64) -> Line {
  var line = level_line(10)
  line.points[at].y += height
  line
}

fn bar_is_close(line: Line, tolerance: Tolerance) -> Bool {
  pose = Pose { at: Point(140.0, 200.0) }
  stretch = Stretch { line: 0, from: 0, to: 10 }
  Fit { stretch, pose, is_reversed: false, tolerance, other_pose: pose }.is_close(bar(10), line)
}

test "one point that strays too far spoils a fit" {
  for (tolerance, most) in [(Tolerance.fussy, 2.5), (Tolerance.fair, 4.5), (Tolerance.loose, 9.0)] {
    expect bar_is_close(line_with_bump(3, most), tolerance)
    expect not bar_is_close(line_with_bump(3, most + 0.1), tolerance)
  }
}

test "both ends have to reach their welds, even in a loose fit" {
  end = each(0, 10)
  expect bar_is_close(line_with_bump(end, 4.0), :loose)
  expect not bar_is_close(line_with_bump(end, 4.1), :loose)
}

test "one end can't serve for both welds of a loop" {
  var line = level_line(10)
  line.points[10] = line.points[0]
  expect not bar_is_close(line, :loose)
}

test "a piece can't run off the end of its line" { expect not bar_is_close(level_line(9), :loose) }

test "a bar doesn't fit a corner" {
  corner = Line.along([Point(0.0, 0.0), Point(41.0, 0.0), Point(41.0, 41.0)])
  expect best_fit(bar(10), corner, whole(corner), :loose) is none
}

test "an object isn't shrunk to fit a smaller copy of itself" {
  small = Line { points: bar(10).spine.map(point => point * 0.85) }
  expect best_fit(bar(10), small, whole(small), :loose) is none
}

test "the quick comparison never rules out a pair that's close" {
  objects = List.filled_by(250, seed => Scrap(seed))
  tolerance = each(Tolerance.fussy, Tolerance.loose)
  for scrap in objects {
    for other in objects.filter(other => other.steps() == scrap.steps()) {
      line = Line { points: other.spine }
      pose = align(scrap.spine, line.points, true).pose
      fit = Fit { stretch: whole(line), pose, is_reversed: true, tolerance, other_pose: pose }
      if fit.is_close(scrap, line) { expect could_match(scrap.spine, line.points, tolerance) }
    }
  }
}

fn laid(scrap: Scrap, degrees: i16, is_flipped: Bool) -> (Line, Fit) {
  pose = Pose { at: Point(300.0, 200.0), degrees: F64(degrees), is_flipped }
  line = Line { points: scrap.spine.map(point => pose.place(point)) }
  (line, best_fit(scrap, line, whole(line), :fussy) else panic("it didn't fit"))
}

test "an object with an even curve follows its line just as well end for end" (
  degrees: i16,
  is_flipped: Bool,
) {
  for scrap in List.filled_by(60, seed => Scrap(seed)) {
    if scrap.kind.form is not :straight | :arc | :fold { continue }
    (line, fit) = laid(scrap, degrees, is_flipped)
    before = scrap.spine.map(point => fit.pose.place(point))
    for i, point in scrap.spine.reversed() {
      expect fit.turned().pose.place(point).distance_to(before[i]) < 1e-6
    }

    expect fit.turned().is_close(scrap, line)
  }
}

// The squares of the strays, with the ends counting three times over.
fn misfit(fit: Fit, scrap: Scrap, line: Line) -> F64 {
  squares = fit.strays(scrap, line).map(stray => stray * stray)
  squares.sum() + 2.0 * (squares[0] + squares[scrap.steps()])
}

test "no other angle, flipped or not, suits a turned object better" (seed: u16, degrees: i16) {
  scrap = Scrap(seed)
  (line, fit) = laid(scrap, degrees, false)
  for is_flipped in [false, true] {
    for angle in 0..360 by 3 {
      aimed = Pose { at: Point(0.0, 0.0), degrees: F64(angle), is_flipped }
      pose = Pose { ..aimed, at: center(line.points) - aimed.place(center(scrap.spine)) }
      rival = Fit { ..fit.turned(), pose }
      expect misfit(fit.turned(), scrap, line) <= misfit(rival, scrap, line) + 1e-6
    }
  }
}
