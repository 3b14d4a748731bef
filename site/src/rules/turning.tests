import ./ghost { ghost_at }
import ./keepsake { Keepsake }
import ./pointing { Aim }
import ./river { Drift }
import ./samples { can, straight_wrench, welded_row }
import ./scrap { Scrap }

test "the load hides the piece that's behind its metal, and no more" {
  var yard = Keepsake { lines: [welded_row([straight_wrench])] }.rebuild()
  wrench = sculpture.pieces(yard)[0]
  afloat = Drift { lane: river.lanes[0], x: 700.0, since: 0.0 }
  id = yard.launch(Scrap(can), afloat) else panic("it's here already")
  var works = Works(0, yard: yard)
  aim = Aim { line: wrench.fit.stretch.line, step: 2, parts: 500 }
  works.pick(id, ghost_at(works.yard, Scrap(can), aim, :fair) else panic("no ghost"))
  expect outcome_at(works, [wrench], Point(120.0, 200.0), 26.0) == :turns(wrench.id)

  // The can is about to land, between 100 and 140.
  while not (works.crane.duty is :carrying(_, _) and works.crane.progress(works.now) > 0.98) {
    works.advance(0.005)
  }

  expect outcome_at(works, [wrench], Point(120.0, 200.0), 26.0) == :snag(:load)
  expect outcome_at(works, [wrench], Point(158.0, 200.0), 26.0) == :turns(wrench.id)
  expect outcome_at(works, [wrench], Point(158.0, 230.0), 26.0) == :snag(:no_piece)
}
