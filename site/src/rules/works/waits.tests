import ../samples {
  finishes, level_line, nut, short_wrench, straight_wrench, two_cans, welded_mudguard, welded_row,
}
import ../scrap { Kind }

test "a rejected piece floats away, and just its stretch is refitted" {
  var works = Works(2)
  works.redraw([level_line(50)])
  expect finishes(edit works)
  before = welded(works)
  (id, fit) = before[1]

  works.reject(id)
  works.reject(id)
  expect works.yard.gaps() == [fit.stretch]
  expect finishes(edit works)
  expect before.filter(piece => not welded(works).has(piece)) == [(id, fit)]
  run(edit works, 20)
  expect not works.yard.objects.has(id)
}

test "an eye whose nut is rejected gets a cog, and one whose cog is then rejected gets a nut" {
  var works = with_sculpture(welded_row([nut]), seed: each(0..8))
  for wanted in [Kind.cog, Kind.nut] {
    reject_all(edit works)
    expect lifts(edit works, 14.875) == [(wanted, 1)] and works.holdouts.is_empty()
  }
}

test "a mudguard's stretch stays as chalk for 15 seconds, whatever the setting, and is refitted" {
  var works = with_sculpture(welded_mudguard(), seed: each(0..4))
  reject_all(edit works)
  expect lifts(edit works, 10.0).is_empty()
  works.set_tolerance(each(Tolerance.fair, Tolerance.loose))
  expect lifts(edit works, 4.875).is_empty() and works.crane.duty == :waiting

  works.advance(0.125)
  expect works.holdouts.is_empty() and works.crane.duty is :fetching(_)
  expect finishes(edit works)
}

test "two neighboring cans are replaced by one piece of 8 steps" {
  var works = with_sculpture(welded_row(two_cans), seed: each(0..8))
  reject_all(edit works)
  [(_, steps)] = lifts(edit works, 14.875) else panic("there should be one piece")
  expect steps == 8
}

test "neighbors that are longer than any object are refitted without a wait" {
  var works = with_sculpture(welded_row([straight_wrench, short_wrench]), seed: each(0..4))
  expect welded(works).size == 2
  reject_all(edit works)
  expect works.holdouts.is_empty() and not lifts(edit works, 1.0).is_empty()
}

test "a new line is begun while a stretch holds out" {
  var works = with_sculpture(welded_mudguard(), seed: each(0..4))
  reject_all(edit works)
  works.redraw(works.yard.lines.values() + [level_line(30)])
  expect not lifts(edit works, 1.0).is_empty() and held_steps(works) == [(0, 20)]
}

test "bare chalk beside a stretch that holds out isn't joined to it, and is built meanwhile" {
  var line = welded_mudguard()
  (x, y) = line.points[20]
  line.points.extend(List.filled_by(12, i => (x + F64(8 + i * 8), y)))
  var works = with_sculpture(line)
  reject_all(edit works)
  expect not lifts(edit works, 14.0).is_empty() and held_steps(works) == [(0, 20)]
  expect works.yard.gaps()[0].from == 0 and works.yard.gaps()[0].to >= 20
}

test "a stretch whose piece has been lifted isn't joined, but one whose piece is afloat is" {
  var works = with_sculpture(welded_row(two_cans))
  _ = works.yard.launch(samples.bar(4), Drift { lane: river.lanes[0], x: 700.0, since: 0.0 })
  [(first, _), (second, _)] = welded(works) else panic("there should be two pieces")
  works.reject(first)
  expect works.crane.duty is :fetching(_)

  is_lifted = each(false, true)
  while is_lifted and works.crane.duty is :fetching(_) { works.advance(0.05) }
  works.reject(second)
  expect held_steps(works) == [(if is_lifted { 4 } else { 0 }, 8)]
}
