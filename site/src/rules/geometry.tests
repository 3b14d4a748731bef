test "a pose flips, then turns, then moves" {
  turned = Pose { at: Point(100.0, 50.0), degrees: 90.0 }
  flipped = Pose { ..turned, is_flipped: true }
  expect turned.place(Point(10.0, 3.0)).distance_to(Point(97.0, 60.0)) < 1e-9
  expect flipped.place(Point(10.0, 3.0)).distance_to(Point(103.0, 60.0)) < 1e-9
}

test "no pose changes a distance" (a: (i8, i8), b: (i8, i8), degrees: i16, is_flipped: Bool) {
  (from, to) = (Point(F64(a.0), F64(a.1)), Point(F64(b.0), F64(b.1)))
  pose = Pose { at: Point(640.0, 200.0), degrees: F64(degrees) / 7.0, is_flipped }
  expect pose.place(from).distance_to(pose.place(to)).is_near(from.distance_to(to), 1e-9)
}

test "a path is measured along its segments" {
  path = [Point(0.0, 0.0), Point(30.0, 0.0), Point(30.0, 0.0), Point(30.0, 40.0)]
  expect path_length(path) == 70.0
  expect Point(15.0, -6.0).distance_to_path(path) == 6.0
  expect Point(33.0, 44.0).distance_to_path(path) == 5.0
  expect Bounds.around(path) == Bounds { left: 0.0, top: 0.0, right: 30.0, bottom: 40.0 }
}

test "a segment meets a box just when some point along it is inside" {
  box = Bounds { left: 0.0, top: 0.0, right: 2.0, bottom: 1.0 }
  grid = List.filled_by(42, i => Point(F64(i % 7 - 2), F64(i / 7 - 2)))
  for from in grid {
    for to in grid {
      // Wherever a segment between these points crosses an edge, it's at some sixtieth of its way.
      along = List.filled_by(61, n => (from * F64(60 - n) + to * F64(n)) / 60.0)
      expect box.meets([from, to]) == along.any(point => box.has(point))
    }
  }
}
