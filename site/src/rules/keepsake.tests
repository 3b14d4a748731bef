import ./animals { Animal }
import ./fit { Tolerance }
import ./geometry { Pose }
import ./samples {
  can, level_line, open_hook, other_short_can, short_can, tight_hook, two_cans, welded_alone,
}
import ./works { Works }

fn half_built(tolerance: Tolerance) -> Yard {
  var works = Works(1)
  works.set_tolerance(tolerance)
  works.redraw(Animal.cat.lines())
  for _ in 0..150 { works.advance(0.2) }
  works.yard
}

fn looks(yard: Yard) -> List<(Scrap, Pose)> {
  sculpture.pieces(yard).map(piece => (piece.scrap, piece.fit.pose))
}

test "a sculpture comes back exactly as it was" {
  yard = half_built(each(Tolerance.fussy, Tolerance.loose))
  rebuilt = json.decode<Keepsake>(json.encode(Keepsake(yard))).rebuild()
  expect looks(yard).size > 10 and looks(rebuilt) == looks(yard)
  expect rebuilt.lines.values() == yard.lines.values()
}

test "a save that's loaded and saved again is unchanged, so two tabs don't trade it for ever" {
  var yard = half_built(:fair)
  rejected = sculpture.pieces(yard)[1]
  yard.send_back(rejected.id, rejected.fit.pose, 0.0)
  expect Keepsake(Keepsake(yard).rebuild()) == Keepsake(yard)
}

test "a save that an earlier build wrote still gives the same sculpture" {
  text = """
    \{"lines":[\{"points":[
    [832,501],[840,500],[848,500],[856,499],[864,498],[872,498],[880,497],[888,496],[896,494],
    [904,492],[912,490],[919,486],[926,482],[932,477],[937,471],[942,465],[947,458],[950,451],
    [954,443],[956,436],[957,428],[958,420],[957,412],[954,404],[951,397],[947,389],[943,382],
    [939,375],[935,368],[932,361],[928,354],[925,347],[923,339],[922,331],[922,323],[922,315],
    [923,307],[925,299],[928,291],[931,284],[935,277],[941,271],[947,266],[955,264],[963,263],
    [971,262],[979,262],[987,261],[995,261]
    ],"pieces":[\{"seed":110339859,"from":0},\{"seed":470651184,"from":7},
    \{"seed":382884429,"from":23},\{"seed":399508028,"from":28},\{"seed":630732249,"from":41}
    ]}],"title":"Tail"}
    """
  yard = json.decode<Keepsake>(text).rebuild()
  expect yard.gaps().is_empty()
  expect looks(yard).map(((scrap, _)) => "{scrap.finish.name} {scrap.kind.noun}")
    == ["steel bolt", "red mudguard", "blue can", "blue mudguard", "red wrench"]
}

test "a damaged save loses only what's damaged" {
  yard = half_built(:fair)
  var kept = Keepsake(yard)
  for edit line in kept.lines {
    line.pieces += copy line.pieces
    line.pieces += [-1, 9999, Int.max_value()].map(from => KeptPiece { seed: -5, from })
  }

  kept.lines.push(KeptLine { points: [(1.0, 1.0)], pieces: [KeptPiece { seed: 1, from: 0 }] })
  expect looks(kept.rebuild()) == looks(yard)
  expect kept.rebuild().objects.size == looks(yard).size
}

// The short cans fit anywhere on this line.
fn kept_level_line(pieces: [KeptPiece]) -> KeptLine {
  KeptLine { points: level_line(20).points.map(point => (point.x, point.y)), pieces }
}

test "an object that a save names twice is welded once" {
  (first, again) = (KeptPiece { seed: short_can, from: 0 }, KeptPiece { seed: short_can, from: 10 })
  on_one_line = Keepsake { lines: [kept_level_line([first, again])] }
  on_two_lines = Keepsake { lines: [kept_level_line([first]), kept_level_line([again])] }
  yard = each(on_one_line, on_two_lines).rebuild()
  expect Keepsake(yard).lines.flat_map(line => line.pieces) == [first]
  expect yard.objects.size == 1
}

test "an object that's first named for chalk that's taken is still welded where it's free" {
  (first, free) =
    (KeptPiece { seed: short_can, from: 0 }, KeptPiece { seed: other_short_can, from: 10 })
  kept = Keepsake { lines: [kept_level_line([first, KeptPiece { ..free, from: 1 }, free])] }
  expect Keepsake(kept.rebuild()).lines[0].pieces == [first, free]
}

test "a weld is told apart from anything that a person does" {
  (first, second) =
    (KeptPiece { seed: short_can, from: 10 }, KeptPiece { seed: other_short_can, from: 0 })
  earlier = Keepsake { lines: [kept_level_line([first])] }
  welded = Keepsake { lines: [kept_level_line([second, first])], used: two_cans }
  expect welded.only_welds_more_than(earlier) and not earlier.only_welds_more_than(earlier)

  var moved = copy welded
  moved.lines[0].points[0].1 += 1.0
  changed = each(
    moved,
    Keepsake { ..welded, title: "Eel" },
    Keepsake { lines: welded.lines + [kept_level_line([])] },
    Keepsake { lines: [kept_level_line([second])] },
    Keepsake { lines: [kept_level_line([KeptPiece { ..first, is_turned: true }])] },
    Keepsake { lines: [kept_level_line([second, KeptPiece { ..first, is_turned: true }])] },
    Keepsake {},
  )
  expect not changed.only_welds_more_than(earlier)
}

test "a pick that takes a piece's place is a weld, but one that only lies beside it is not" {
  earlier = Keepsake { lines: [kept_level_line([KeptPiece { seed: short_can, from: 10 }])] }
  from = each(0..20)
  later = Keepsake { lines: [kept_level_line([KeptPiece { seed: can, from }])] }
  expect later.only_welds_more_than(earlier) == (6 <= from <= 13)
}

fn turnable(yard: Yard) -> List<Bool> {
  sculpture.pieces(yard).map(piece => yard.can_turn(piece.id))
}

test "turned pieces come back turned, and can be turned back to just how they were" {
  built = half_built(each(Tolerance.fussy, Tolerance.fair, Tolerance.loose))
  var yard = copy built
  for piece in sculpture.pieces(built) { yard.turn(piece.id) }
  var loaded = json.decode<Keepsake>(json.encode(Keepsake(yard))).rebuild()
  expect looks(loaded) == looks(yard) and looks(loaded) != looks(built)
  expect turnable(loaded) == turnable(built) and Keepsake(loaded) == Keepsake(yard)

  for piece in sculpture.pieces(loaded) { loaded.turn(piece.id) }
  expect looks(loaded) == looks(built) and Keepsake(loaded) == Keepsake(built)
}

test "the setting that a hook was welded at still decides whether it turns, after a reload" {
  (seed, tolerance) = (each(open_hook, tight_hook), Tolerance.all[each(0..3)])
  var line = welded_alone(seed)
  line.pieces[0].tolerance = tolerance
  yard = Keepsake(Keepsake { lines: [line] }.rebuild()).rebuild()
  expect turnable(yard) == [seed == open_hook and tolerance == :loose]
}

test "a damaged save keeps a piece that can't be turned, or isn't as close as it says" {
  var line = welded_alone(tight_hook)
  line.points[5].1 += 5.0
  sound = Keepsake { lines: [line] }.rebuild()
  line.pieces[0] = each(
    KeptPiece { ..line.pieces[0], is_turned: true },
    KeptPiece { ..line.pieces[0], tolerance: :fussy },
  )
  expect looks(sound).size == 1 and looks(Keepsake { lines: [line] }.rebuild()) == looks(sound)
}
