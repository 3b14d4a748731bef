import ./layout
import ./samples { finishes }
import ./sculpture
import ./works { Works }

test "every animal fits a phone's wall, and is built within four minutes" {
  var works = Works(each(0..4))
  lines = Animal.all[each(0..Animal.all.size)].lines()
  expect lines.all(
    line => line.points.all(point => layout.wall_in(layout.frame(true, [])).has(point))
  )
  works.redraw(lines)
  for _ in 0..2400 { works.advance(0.1) }
  expect sculpture.percent_welded(works.yard) == 100
}

test "when each piece of the animals is rejected once, fewer than a quarter of them are split" {
  set_time_limit(120s)
  seed = each(0..4)
  var rejected = 0, split = 0
  for animal in Animal.all {
    var works = Works(seed)
    works.redraw(animal.lines())
    expect finishes(edit works, seconds: 240.0)
    for piece in sculpture.pieces(works.yard) {
      works.reject(piece.id)
      expect finishes(edit works, seconds: 240.0)
      rejected += 1
      if not sculpture.pieces(works.yard).any(it => it.fit.stretch == piece.fit.stretch) {
        split += 1
      }
    }

    expect sculpture.percent_welded(works.yard) == 100
  }

  expect split * 4 < rejected
}
