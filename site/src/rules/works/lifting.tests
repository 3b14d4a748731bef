import ../samples { level_line }

test "the magnet meets its object as that floats by" {
  var works = Works(each(0..5))
  works.redraw([level_line(30)])
  object = copy works.object(works.plan[0].id)
  while works.crane.duty is :fetching(_) { works.advance(0.01) }
  grip = works.pose_of(object).place(object.scrap.grip())
  expect works.crane.magnet(works.now).distance_to(grip) < 3.0
}

// Whether the yard and the holdouts would accept every job in turn, once the crane's load is
// welded.
fn can_follow_plan(works: Works) -> Bool {
  var yard = copy works.yard
  if works.crane.duty is :carrying(load, _) { yard.weld(load.id, works.now) }
  for job in works.plan {
    kind = works.object(job.id).scrap.kind
    if not works.holdouts.all(holdout => holdout.allows(kind, job.fit.stretch)) { return false }
    if not yard.lift(job.id, job.fit) { return false }
    yard.weld(job.id, works.now)
  }

  true
}

type Move = draw([(i8, i8); 3]) | rub_out(u8) | reject(u8) | tolerate(Tolerance) | wait(u8)

test "the crane and the yard agree, however the crane is interrupted" (moves: [Move; 20]) {
  var works = Works(6), lines: List<Line> = [level_line(40)]
  for move in moves {
    pieces = welded(works)
    match move {
      :draw(corners) => lines.push(scribble(corners))
      :rub_out(n) => if not lines.is_empty() { _ = lines.remove(Int(n) % lines.size) }
      :reject(n) => if not pieces.is_empty() { works.reject(pieces[Int(n) % pieces.size].0) }
      :tolerate(tolerance) => works.set_tolerance(tolerance)
      :wait(n) => run(edit works, Int(n) % 4)
    }

    if move is :draw(_) | :rub_out(_) { works.redraw(lines) }
    works.advance(0.3)
    held = works.yard.objects.filter((_, object) => object.place is :crane(_)).keys()
    expect held == if works.crane.duty is :carrying(job, _) { [job.id] } else { [] }
    if works.crane.duty is :fetching(job) { expect works.yard.can_lift(job.id, job.fit) }
    expect can_follow_plan(works)
  }
}
