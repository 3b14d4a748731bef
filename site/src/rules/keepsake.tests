import ./animals { Animal }
import ./fit { Tolerance }
import ./geometry { Pose }
import ./samples { level_line }
import ./works { Works }

fn half_built(tolerance: Tolerance) -> Yard {
  var works = Works(1)
  works.set_tolerance(tolerance)
  works.redraw(Animal.cat.lines())
  for _ in 0..150 { works.advance(0.2) }
  works.yard
}

fn looks(yard: Yard) -> List<(Scrap, Pose)> {
  sculpture.pieces(yard).map(piece => (piece.scrap, piece.fit.pose))
}

test "a sculpture comes back exactly as it was" {
  yard = half_built(each(Tolerance.fussy, Tolerance.loose))
  rebuilt = json.decode<Keepsake>(json.encode(Keepsake(yard))).rebuild()
  expect looks(yard).size > 10 and looks(rebuilt) == looks(yard)
  expect rebuilt.lines.values() == yard.lines.values()
}

test "a save that's loaded and saved again is unchanged, so two tabs don't trade it for ever" {
  var yard = half_built(:fair)
  rejected = sculpture.pieces(yard)[1]
  yard.send_back(rejected.id, rejected.fit.pose, 0.0)
  expect Keepsake(Keepsake(yard).rebuild()) == Keepsake(yard)
}

test "a damaged save loses only what's damaged" {
  yard = half_built(:fair)
  var kept = Keepsake(yard)
  for edit line in kept.lines {
    line.pieces += copy line.pieces
    line.pieces += [-1, 9999, Int.max_value()].map(from => KeptPiece { seed: -5, from })
  }

  kept.lines.push(KeptLine { points: [(1.0, 1.0)], pieces: [KeptPiece { seed: 1, from: 0 }] })
  expect looks(kept.rebuild()) == looks(yard)
  expect kept.rebuild().objects.size == looks(yard).size
}

// Seeds 11 and 28 are cans of four steps, which fit anywhere on this line.
fn kept_level_line(pieces: [KeptPiece]) -> KeptLine {
  KeptLine { points: level_line(20).points.map(point => (point.x, point.y)), pieces }
}

test "an object that a save names twice is welded once" {
  (first, again) = (KeptPiece { seed: 11, from: 0 }, KeptPiece { seed: 11, from: 10 })
  on_one_line = Keepsake { lines: [kept_level_line([first, again])] }
  on_two_lines = Keepsake { lines: [kept_level_line([first]), kept_level_line([again])] }
  yard = each(on_one_line, on_two_lines).rebuild()
  expect Keepsake(yard).lines.flat_map(line => line.pieces) == [first]
  expect yard.objects.size == 1
}

test "an object that's first named for chalk that's taken is still welded where it's free" {
  (first, free) = (KeptPiece { seed: 11, from: 0 }, KeptPiece { seed: 28, from: 10 })
  kept = Keepsake { lines: [kept_level_line([first, KeptPiece { ..free, from: 1 }, free])] }
  expect Keepsake(kept.rebuild()).lines[0].pieces == [first, free]
}
