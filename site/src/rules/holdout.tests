fn steps(from: Size, to: Size, line: Int = 0) -> Stretch { Stretch { line, from, to } }

test "a rejection joins the stretches on both sides, and no others" {
  (left, right) = (
    Holdout { stretch: steps(2, 6), refused: [:can], until: 16.0 },
    Holdout { stretch: steps(7, 13), refused: [:pipe, :nail], until: 17.0 },
  )
  others = [steps(0, 1), steps(14, 15), steps(7, 9, line: 1)].map(stretch => Holdout {
    stretch,
    refused: [:cog],
    until: 18.0,
  })

  expect after_rejection([left] + others + [right], steps(6, 7), :nut, 10.0)
    == [Holdout { stretch: steps(2, 13), refused: [:nut, :can, :pipe, :nail], until: 25.0 }]
      + others
}

test "a joined stretch holds out only if an object can be that long" {
  first = after_rejection([], steps(0, 12), :wrench, 0.0)
  expect after_rejection(first, steps(12, 20), :spring, 0.0).map(it => it.stretch) == [steps(0, 20)]
  expect after_rejection(first, steps(12, 21), :spring, 0.0).is_empty()
}

test "a stretch that holds out takes only another kind, and only for just its own length" {
  holdout = Holdout { stretch: steps(4, 8), refused: [:can], until: 15.0 }
  expect holdout.allows(:bolt, steps(4, 8)) and not holdout.allows(:can, steps(4, 8))
  expect not holdout.allows(:bolt, each(steps(4, 7), steps(5, 8), steps(3, 9), steps(7, 12)))
  expect holdout.allows(:can, each(steps(0, 4), steps(8, 12), steps(4, 8, line: 1)))
}
