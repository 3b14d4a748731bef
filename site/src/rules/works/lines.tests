import ../samples { bolt, can, is_finished, level_line, other_can, welded_mudguard }

test "a load whose line is rubbed out falls from the magnet" {
  var works = Works(4)
  works.redraw([level_line(30)])
  while works.crane.duty is not :carrying(_, _) { works.advance(0.05) }
  works.advance(0.2)
  :carrying(job, _) = copy works.crane.duty else panic("it's no longer being carried")
  held = works.pose_of(works.object(job.id))

  works.redraw([])
  expect works.object(job.id).place is :river(_) and works.pose_of(works.object(job.id)) == held
  expect is_finished(works)
}

test "the wait ends with its line, even if that's drawn again" {
  var works = with_sculpture(welded_mudguard())
  lines = works.yard.lines.values()
  reject_all(edit works)
  works.redraw([])
  works.redraw(lines)
  expect works.holdouts.is_empty() and not lifts(edit works, 1.0).is_empty()
}

test "the loss of a line cancels just its picks, even one on the magnet" {
  var works = Works(0)
  works.redraw([level_line(20)])
  (first, second) = (pick_new(edit works, can, 2), pick_new(edit works, other_can, 12))
  works.redraw([level_line(20), level_line(30)])
  third = pick_new(edit works, bolt, 9)
  is_lifted = each(false, true)
  if is_lifted { expect next_load(edit works) == first }

  works.redraw([level_line(30)])
  expect works.picks == [third] and works.object(first.id).is_fresh() != is_lifted
  expect not works.yard.is_moored(second.id) and next_load(edit works) == third
}
