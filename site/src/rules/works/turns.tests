import ../animals { Animal }
import ../ghost { marked_by }
import ../samples { can, finishes, middle_plug, three_plugs, welded_row }
import ../scrap { Kind }

fn is_turned(works: Works, id: Int) -> Bool {
  works.object(id).fit()?.is_turned else panic("it's in the river")
}

test "a turn changes one piece, or none, and a second turn changes it back" {
  var works = Works(3), refused = List<Kind>()
  works.set_tolerance(each(Tolerance.fussy, Tolerance.fair))
  works.redraw(Animal.heron.lines() + Animal.elephant.lines())
  run(edit works, 120)
  works.set_tolerance(each(Tolerance.fussy, Tolerance.loose))
  before = copy works
  for (id, fit) in welded(before) {
    if works.turn(id) {
      expect welded(before).filter(piece => not welded(works).has(piece)) == [(id, fit)]
      expect works.turn(id)
    } else {
      refused.push(works.object(id).scrap.kind)
    }

    expect works.yard == before.yard and works.plan == before.plan and works.crane == before.crane
  }

  expect not refused.is_empty() and refused.all(kind => kind.form is not :straight | :arc | :fold)
}

test "a marked piece can be turned and still falls, but a pick can't be turned until it's welded" {
  var works = with_sculpture(welded_row(three_plugs))
  pick = pick_new(edit works, can, 7)
  marked = marked_by(works.yard, pick)[0]
  expect works.turn(marked)
    and not works.turn(pick.id)
    and marked_seeds(works, pick) == [middle_plug]
  expect next_load(edit works) == pick and not works.turn(pick.id) and is_turned(works, marked)

  weld_load(edit works)
  expect spans(works) == [(0, 7), (7, 12), (13, 20)] and not works.turn(marked)
  expect works.turn(pick.id) and finishes(edit works) and is_turned(works, pick.id)
}
