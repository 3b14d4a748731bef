test "a line has a point at each step, however unevenly the hand moved" {
  line = Line.along([Point(0.0, 5.0), Point(1.0, 5.0), Point(1.0, 5.0), Point(80.0, 5.0)])
  expect line.steps() == 10
  for i, point in line.points { expect point.distance_to(Point(F64(i) * 8.0, 5.0)) < 1e-9 }
}

test "a shaky hand doesn't make a line longer" {
  trail = List.filled_by(81, i => Point(F64(i) * 2.0, F64(i % 2) * 2.0))
  expect Line.along(trail).steps() == 20
}

test "a corner stays a corner" {
  line = Line.along([Point(0.0, 0.0), Point(80.0, 0.0), Point(80.0, 80.0)])
  expect Point(80.0, 0.0).distance_to_path(line.points) < 2.5
}

test "a tap is a dot" {
  expect Line.along([Point(50.0, 9.0)]).points == [Point(46.0, 9.0), Point(54.0, 9.0)]
}

test "no step of any line is much over the usual length" (start: (i8, i8), rest: List<(i8, i8)>) {
  line = Line.along(([start] + rest).map(((x, y)) => Point(F64(x), F64(y))))
  for i in 1..line.points.size {
    expect line.points[i - 1].distance_to(line.points[i]) <= 10.001
  }
}

type Few = Int where 0 <= it <= 12

test "a step is left just when nothing covers it" (spans: List<(Bool, Few, Few)>) {
  others = spans.map(((is_same, from, extra)) => {
    Stretch { line: if is_same { 1 } else { 2 }, from, to: from + 1 + extra / 3 }
  })

  parts = Stretch { line: 1, from: 2, to: 14 }.without(others)
  for at in 0..20 {
    is_covered = others.any(other => other.line == 1 and other.from <= at < other.to)
    expected = if 2 <= at < 14 and not is_covered { 1 } else { 0 }
    expect parts.count(part => part.from <= at < part.to) == expected
  }

  for i in 1..parts.size { expect parts[i - 1].to < parts[i].from }
}
