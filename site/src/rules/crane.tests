import ./chalk { Stretch }
import ./fit { Fit }

test "the magnet doesn't jump when it's sent somewhere else" {
  var crane = Crane()
  crane.begin(:waiting, Point(100.0, 700.0), 0.0)
  midway = crane.magnet(0.3)
  crane.begin(:waiting, Point(1200.0, 300.0), 0.3)
  expect crane.magnet(0.3) == midway
  expect crane.magnet(5.0).distance_to(Point(1200.0, 300.0)) < 1e-6
}

test "a load stays on the magnet, and arrives in its pose" (
  seed: u16,
  degrees: i16,
  is_flipped: Bool,
) {
  scrap = Scrap(seed)
  pose = Pose { at: Point(300.0, 200.0), degrees: F64(degrees), is_flipped }
  stretch = Stretch { line: 0, from: 0, to: scrap.steps() }
  job = Job {
    id: 0,
    fit: Fit { stretch, pose, is_reversed: false, tolerance: :fair, other_pose: pose },
  }

  var crane = Crane()
  crane.begin(:carrying(job, Pose { at: Point(700.0, 650.0) }), pose.place(scrap.grip()), 0.0)

  midway = crane.load_pose(scrap, 0.2) else panic("there's no load")
  expect midway.place(scrap.grip()).distance_to(crane.magnet(0.2)) < 1e-6
  arrived = crane.load_pose(scrap, 9.0) else panic("there's no load")
  expect arrived.degrees.abs() <= 180.0
  for point in scrap.spine {
    expect arrived.place(point).distance_to(pose.place(point)) < 1e-6
  }
}
