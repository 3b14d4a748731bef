import ../samples { finishes, level_line }

fn steps_of(gaps: [Stretch]) -> List<(Int, Int)> {
  gaps.flat_map(gap => List.filled_by(gap.steps(), i => (gap.line, Int(gap.from) + i))).sorted()
}

test "a stretch with no match stays as chalk until one arrives" {
  var works = Works(1)
  for id in works.yard.objects.keys() { works.yard.wash_away(id) }
  works.redraw([level_line(1)])
  expect works.plan.is_empty() and works.unmatched == works.yard.gaps()
  run(edit works, 1)
  expect welded(works).is_empty() and works.crane.duty == :waiting
  expect finishes(edit works)
}

test "the line that was drawn last is seen to first" {
  var works = Works(3)
  works.redraw([level_line(20)])
  works.redraw([level_line(20), level_line(60)])
  expect works.plan[0].fit.stretch.line == works.yard.lines.keys()[1]
}

test "a rejected stretch is seen to before a newer line, once there's a piece that it would take" {
  var works = Works(3)
  works.redraw([level_line(20)])
  expect finishes(edit works)
  works.redraw([level_line(20), level_line(60)])
  (id, fit) = welded(works)[0]
  works.reject(id)
  expect works.unmatched.has(fit.stretch) and works.plan[0].fit.stretch.line != fit.stretch.line

  if each(true, false) {
    afloat = Drift { lane: river.lanes[0], x: 700.0, since: works.now }
    _ = works.yard.launch(samples.bar(fit.stretch.steps()), afloat)
  } else {
    works.holdouts = []
  }

  works.replan()
  expect works.plan[0].fit.stretch.overlaps(fit.stretch)
}

test "a plan for several lines names each object once, and uses the chosen tolerance" {
  var works = Works(each(0..5))
  works.redraw([level_line(20), level_line(21), level_line(22)])
  works.set_tolerance(:fussy)
  expect Set.of(works.plan.map(job => job.id)).size == 5
  expect works.plan.all(job => job.fit.tolerance == :fussy)
}

test "a setting that's chosen while the magnet is on its way applies to that lift" {
  var works = Works(each(0..5))
  works.redraw([level_line(30)])
  works.advance(0.2)
  magnet = works.crane.magnet(works.now)

  works.set_tolerance(:fussy)
  expect works.crane.duty is :fetching(_) and works.crane.magnet(works.now) == magnet
  expect finishes(edit works)
  expect welded(works).all(((_, fit)) => fit.tolerance == :fussy)
}

test "the planner is shown every step that's bare, once, however long the line" {
  var works = Works(7)
  works.redraw([level_line(3), level_line(each(63, 64, 65, 128, 150))])
  for _ in 0..3 {
    expect steps_of(works.gaps_by_urgency().flat_map(in_parts)) == steps_of(works.yard.gaps())
    run(edit works, 4)
  }
}

test "the only match is used, even where the planner looks at a long line in parts" {
  // The line is a tight zigzag, apart from eight straight steps round its 64th point.
  points = List.filled_by(
    100,
    i => Point(F64(100 + i * 8), if 60 <= i <= 68 { 200.0 } else { F64(220 + i % 2 * 20) }),
  )
  var works = Works(1)
  for id in works.yard.objects.keys() { works.yard.wash_away(id) }
  _ = works.yard.launch(samples.bar(8), Drift { lane: river.lanes[0], x: 700.0, since: 0.0 })
  works.redraw([Line { points }])
  expect works.crane.duty is :fetching(job) and job.fit.stretch.from == 60
}
