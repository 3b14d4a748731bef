import ./fit { best_fit }
import ./river
import ./samples { bar, level_line }

const afloat = Drift { lane: river.lanes[0], x: 0.0, since: 0.0 }

fn fit_at(line: Int, from: Size, to: Size) -> Fit {
  best_fit(bar(to - from), level_line(12), Stretch { line, from, to }, :fair) else panic("no fit")
}

fn launch_bar(edit yard: Yard, steps: Int, seed: Int = 0) -> Int {
  yard.launch(bar(steps, seed: seed), afloat) else panic("it was refused")
}

fn spans(yard: Yard) -> List<(Int, Int)> { yard.gaps().map(gap => (Int(gap.from), Int(gap.to))) }

test "an object goes from the river to the crane to the sculpture, and back just once" {
  var yard = Yard()
  (line, id) = (yard.draw(level_line(12)), launch_bar(edit yard, 4))
  fit = fit_at(line, 3, 7)
  yard.weld(id, 0.0)
  expect spans(yard) == [(0, 12)]

  expect yard.lift(id, fit)
  yard.weld(id, 0.0)
  yard.wash_away(id)
  expect yard.objects.get(id)?.place == Place.sculpture(fit)
  expect spans(yard) == [(0, 3), (7, 12)]
  expect not yard.lift(id, fit_at(line, 7, 11))

  yard.send_back(id, fit.pose, 1.0)
  expect spans(yard) == [(0, 12)]
  expect not yard.lift(id, fit)
}

test "nothing is lifted while the crane is full, or for chalk that's taken or doesn't match" {
  var yard = Yard()
  line = yard.draw(level_line(12))
  (first, second) = (launch_bar(edit yard, 4, seed: 1), launch_bar(edit yard, 4, seed: 2))
  expect yard.lift(first, fit_at(line, 0, 4))
  expect not yard.lift(second, fit_at(line, 4, 8))
  yard.weld(first, 0.0)
  expect not yard.lift(second, fit_at(line, 3, 7))
  expect not yard.lift(second, fit_at(line, 4, 9))
  expect not yard.lift(second, Fit { ..fit_at(line, 4, 8), pose: fit_at(line, 5, 9).pose })
  expect yard.lift(second, fit_at(line, 4, 8))
}

test "rubbing out a line drops its pieces, and no others" {
  var yard = Yard()
  lines = [yard.draw(level_line(12)), yard.draw(level_line(12))]
  for line in lines {
    id = launch_bar(edit yard, 12, seed: line)
    expect yard.lift(id, fit_at(line, 0, 12))
    yard.weld(id, 0.0)
  }

  yard.rub_out(lines[0], 1.0)
  expect yard.objects.values().map(object => object.place is :river(_)) == [true, false]
  expect yard.lines.keys() == [lines[1]]
}

test "an object can't come back under a new id, even after it has floated away" {
  var yard = Yard()
  (line, id) = (yard.draw(level_line(12)), launch_bar(edit yard, 4))
  fit = fit_at(line, 3, 7)
  expect yard.launch(bar(4), afloat) is none

  expect yard.lift(id, fit)
  yard.send_back(id, fit.pose, 1.0)
  yard.wash_away(id)
  expect yard.objects.is_empty() and yard.launch(bar(4), afloat) is none
}

test "a moored object can be lifted for chalk that's taken, whose pieces fall as it's welded" {
  var yard = Yard()
  line = yard.draw(level_line(12))
  for from in [0, 4, 8] {
    piece = launch_bar(edit yard, 4, seed: from)
    expect yard.lift(piece, fit_at(line, from, from + 4))
    yard.weld(piece, 0.0)
  }

  (id, fit) = (launch_bar(edit yard, 5, seed: 1), fit_at(line, 3, 8))
  yard.moor_only([id], 0.0)
  yard.moor_only([], 0.0)
  expect not yard.lift(id, fit)

  yard.moor_only([id], 0.0)
  expect yard.lift(id, fit) and spans(yard).is_empty()
  yard.weld(id, 1.0)
  expect yard.objects.values().map(object => object.place is :river(_))
    == [true, true, false, false]
  expect spans(yard) == [(0, 3)] and not yard.objects.any((_, object) => object.is_fresh())
}
