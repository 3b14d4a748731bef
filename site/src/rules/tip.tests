import ./samples { level_line, whole }

test "the river leans only toward what a stretch that's holding out would take" {
  var yard = Yard(), rng = random.new(1), found = List<Scrap>()
  stretch = whole(level_line(6), id: yard.draw(level_line(6)))
  holdout = Holdout { stretch, refused: [:can], until: 15.0 }
  for _ in 0..1000 {
    if rummage(edit rng, yard, [stretch], [holdout], :fair) is some(scrap) { found.push(scrap) }
  }

  // One object in fifty would do, so about 115 of the 250 heaps should have one.
  expect found.size > 80 and found.all(scrap => scrap.steps() == 6 and scrap.kind != :can)
}
