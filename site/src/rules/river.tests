test "an object floats downstream at its lane's speed, until it's out of sight" {
  drift = Drift { lane: lanes[1], x: 100.0, since: 5.0 }
  expect drift.pose(7, 7.0).at.x == 200.0 and drift.pose(7, 7.0).at.y.is_near(646.0, 3.0)
  expect not drift.is_gone(33.0) and drift.is_gone(34.0)
}

test "a piece falls from where it was, and only then drifts" {
  welded = Pose { at: Point(400.0, 150.0), degrees: 30.0, is_flipped: true }
  drift = Drift.falling(welded, 10.0)
  expect drift.pose(7, 10.0) == welded
  expect drift.pose(7, 10.8).at.distance_to(Point(400.0, 670.0)) < 1e-6
  expect drift.pose(7, 12.8).at.distance_to(Point(640.0, 670.0)) < 1.0
}

test "a moored object stays just as it was, and drifts on from there each time it's cast off" {
  adrift = Drift { lane: lanes[1], x: 100.0, since: 5.0 }
  moored = adrift.moored(7.0).moored(8.0)
  expect moored.pose(7, 99.0) == adrift.pose(7, 7.0) and not moored.is_gone(99.0)
  expect moored.cast_off(20.0).pose(7, 21.0) == adrift.pose(7, 8.0)
  expect moored.cast_off(20.0).moored(21.0).cast_off(30.0).pose(7, 31.0) == adrift.pose(7, 9.0)
  expect adrift.cast_off(20.0) == adrift
}
