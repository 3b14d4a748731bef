import ./animals { Animal }
import ./fit { Tolerance }
import ./geometry { Pose }
import ./works { Works }

fn half_built(tolerance: Tolerance) -> Yard {
  var works = Works(1)
  works.set_tolerance(tolerance)
  works.redraw(Animal.cat.lines())
  for _ in 0..150 { works.advance(0.2) }
  works.yard
}

fn looks(yard: Yard) -> List<(Scrap, Pose)> {
  sculpture.pieces(yard).map(piece => (piece.scrap, piece.fit.pose))
}

test "a sculpture comes back exactly as it was" {
  yard = half_built(each(Tolerance.fussy, Tolerance.loose))
  rebuilt = json.decode<Keepsake>(json.encode(Keepsake(yard))).rebuild()
  expect looks(yard).size > 10 and looks(rebuilt) == looks(yard)
  expect rebuilt.lines.values() == yard.lines.values()
}

test "a damaged save loses only what's damaged" {
  yard = half_built(:fair)
  var kept = Keepsake(yard)
  for edit line in kept.lines {
    line.pieces += copy line.pieces
    line.pieces += [-1, 9999, Int.max_value()].map(from => KeptPiece { seed: -5, from })
  }

  kept.lines.push(KeptLine { points: [(1.0, 1.0)], pieces: [KeptPiece { seed: 1, from: 0 }] })
  expect looks(kept.rebuild()) == looks(yard)
  expect kept.rebuild().objects.size == looks(yard).size
}
