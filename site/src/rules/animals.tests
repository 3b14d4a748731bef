import ./layout
import ./sculpture
import ./works { Works }

test "every animal fits a phone's wall, and is built within four minutes" {
  var works = Works(each(0..4))
  lines = Animal.all[each(0..Animal.all.size)].lines()
  expect lines.all(
    line => line.points.all(point => layout.wall_in(layout.frame(true, [])).has(point))
  )
  works.redraw(lines)
  for _ in 0..2400 { works.advance(0.1) }
  expect sculpture.percent_welded(works.yard) == 100
}
