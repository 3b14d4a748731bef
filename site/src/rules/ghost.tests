import ./animals { Animal }
import ./geometry { Point }
import ./keepsake { Keepsake }
import ./pointing { aim_at }
import ./river { Drift }
import ./samples { bare_line, bolt, can, horseshoe, three_plugs, welded_row }

// The pieces are on 0 to 7, 7 to 13 and 13 to 20.
fn row_of_three() -> Yard { Keepsake { lines: [welded_row(three_plugs)] }.rebuild() }

fn span(stretch: Stretch) -> (Int, Int) { (stretch.from, stretch.to) }

// What the ghost covers when the pointer is this many steps along a level line.
fn covered(yard: Yard, seed: Int, steps: F64, tolerance: Tolerance = :fair) -> (Int, Int)? {
  aim = try aim_at(yard, Point(100.0 + steps * 8.0, 203.0), 16.0)
  span((try ghost_at(yard, Scrap(seed), aim, tolerance)).stretch)
}

test "on bare chalk, a ghost is centered on the pointer, as far as the line's ends allow" {
  expect covered(bare_line(), can, 9.5) == (7, 12)
  expect covered(bare_line(), can, 10.1) == (8, 13)
  expect covered(bare_line(), can, -1.0) == (0, 5)
  expect covered(bare_line(), can, 21.0) == (15, 20)
}

test "of two stretches that are as good, the earlier is taken, despite a rounding error" {
  expect covered(bare_line(), can, 10.0 + each(-1e-6, 0.0, 1e-6)) == (7, 12)
}

test "a ghost overlaps as few pieces as it can" {
  expect covered(row_of_three(), can, 7.5) == (7, 12)
  expect covered(row_of_three(), can, 6.5) == (2, 7)
  expect covered(row_of_three(), bolt, 7.5) == (4, 11)
}

test "the crane's load counts as a piece" {
  var yard = bare_line()
  aim = Aim { line: 0, step: 9, parts: 500 }
  fit = ghost_at(yard, Scrap(can), aim, :fair) else panic("the can should fit")
  id = yard.launch(Scrap(can), Drift { lane: river.lanes[0], x: 0.0, since: 0.0 })
  expect id is some(load) and yard.lift(load, fit)
  expect covered(yard, bolt, 12.5) == (12, 19)
}

test "there's no ghost where the object doesn't fit" {
  expect covered(bare_line(), horseshoe, 9.5, tolerance: :loose) is none
  expect places_for(bare_line(), Scrap(horseshoe), :loose).is_empty()
}

test "a step lights up just when pointing at it would show a ghost" (
  seed: u16,
  tolerance: Tolerance,
) {
  var yard = Yard()
  for line in Animal.cat.lines()[..8] { yard.draw(line) }
  scrap = Scrap(seed)
  places = places_for(yard, scrap, tolerance)
  for id, line in yard.lines {
    for step in 0..line.steps() {
      ghost = ghost_at(yard, scrap, Aim { line: id, step, parts: 500 }, tolerance)
      lights = places.count(it => it.line == id and it.from <= step < it.to)
      expect lights == Int(ghost is not none)
    }
  }
}
