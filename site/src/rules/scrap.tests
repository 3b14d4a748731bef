// An object that's made to measure, for other files' tests.
pub fn shaped(spine: [Point], seed: Int = 0) -> Scrap {
  Scrap { seed, kind: :bolt, finish: :steel, spine }
}

test "every spine is made of whole steps, and lies level" {
  for seed in 0..3000 {
    scrap = Scrap(seed)
    expect scrap.kind.steps.0 <= scrap.steps() <= scrap.kind.steps.1
    expect scrap.spine[0].y.is_near(scrap.spine[scrap.steps()].y, 1e-9)
    for i in 0..scrap.steps() {
      expect scrap.spine[i].distance_to(scrap.spine[i + 1]).is_near(8.0, 1e-9)
    }
  }
}

// A save has only the seeds. So if these sums change, people's sculptures will lose their pieces.
test "a seed gives the object that it always has" {
  heap = List.filled_by(3000, seed => Scrap(seed))
  expect heap.sum(it => it.seed * (Int(it.kind) * 9 + Int(it.finish))) == 390452313
  distances = heap.sum(it => it.spine.sum(point => point.distance_to(Point(100.0, 100.0))))
  expect distances.is_near(4506358.34, 0.01)
}

test "every kind turns up" {
  expect Set.of(List.filled_by(500, seed => Scrap(seed).kind)).size == Kind.all.size
}

test "the magnet holds an object by its metal" (seed: Int) {
  scrap = Scrap(seed)
  expect scrap.grip().distance_to_path(scrap.spine) < 1e-9
}
