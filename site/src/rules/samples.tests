// Objects, lines and sculptures for the tests.
import ./animals { Animal }
import ./chalk { Line, Stretch }
import ./geometry { Point }
import ./keepsake { Keepsake, KeptLine, KeptPiece }
import ./scrap { Scrap, shaped }
import ./works { Works }
import ./yard { Yard }

// These are seeds. The objects in this first group are straight, and their lengths are in steps.
pub const nut = 9                       // 1
pub const other_nut = 21                // 1
pub const short_can = 11                // 4
pub const other_short_can = 28          // 4
pub const can = 82                      // 5
pub const other_can = 89                // 5
pub const first_plug = 13               // 7
pub const middle_plug = 26              // 6
pub const last_plug = 57                // 7
pub const bolt = 79                     // 7
pub const straight_wrench = 51          // 12
pub const other_straight_wrench = 1816  // 12

pub const two_cans: List<Int> = [short_can, other_short_can]
pub const three_plugs: List<Int> = [first_plug, middle_plug, last_plug]

// The short wrench is 9 steps long, and all but straight.
pub const short_wrench = 103
pub const curved_wrench = 12
pub const horseshoe = 6
const longest_mudguard = 519

// End for end, the first hook fits its own shape only at Loose, and the second not at all.
pub const open_hook = 25
pub const tight_hook = 124

pub fn bar(steps: Int, seed: Int = 0) -> Scrap {
  spine = List.filled_by(steps + 1, i => Point(F64(i * 8 - steps * 4), 0.0))
  shaped(spine, seed: seed)
}

// It runs to the right from (100, 200).
pub fn level_line(steps: Int) -> Line {
  Line { points: List.filled_by(steps + 1, i => Point(F64(100 + i * 8), 200.0)) }
}

// A yard with just that line, 20 steps long.
pub fn bare_line() -> Yard {
  var yard = Yard()
  yard.draw(level_line(20))
  yard
}

pub fn whole(line: Line, id: Int = 0) -> Stretch { Stretch { line: id, from: 0, to: line.steps() } }

// A line that's covered by the objects with these seeds, which have to be straight.
pub fn welded_row(seeds: [Int]) -> KeptLine {
  var pieces = List<KeptPiece>(), from = 0
  for seed in seeds {
    pieces.push(KeptPiece { seed, from })
    from += Scrap(seed).steps()
  }

  KeptLine { points: level_line(from).points.map(point => (point.x, point.y)), pieces }
}

pub fn starting_at(line: KeptLine, x: F64, y: F64) -> KeptLine {
  (left, top) = line.points[0]
  KeptLine { ..line, points: line.points.map(it => (it.0 - left + x, it.1 - top + y)) }
}

// A line around (700, 300) that has just the shape of its one piece.
pub fn welded_alone(seed: Int) -> KeptLine {
  KeptLine {
    points: Scrap(seed).spine.map(point => (point.x + 700.0, point.y + 300.0)),
    pieces: [KeptPiece { seed, from: 0 }],
  }
}

// A line that's covered by one mudguard of 20 steps, a length that no other kind has.
pub fn welded_mudguard() -> KeptLine { welded_alone(longest_mudguard) }

// Runs the works a tick at a time until the crane has nothing left to do, or the seconds are up.
pub fn finishes(edit works: Works, seconds: F64 = 300.0, tick: F64 = 0.2) -> Bool {
  end = works.now + seconds
  while not is_finished(works) and works.now < end { works.advance(tick) }
  is_finished(works)
}

pub fn is_finished(works: Works) -> Bool {
  works.yard.gaps().is_empty() and works.crane.duty == :waiting
}

// An animal as it's saved once it has been built. Another tick gives it other pieces.
pub fn finished(animal: Animal, tick: F64 = 0.3) -> List<KeptLine> {
  var works = Works(0)
  works.redraw(animal.lines())
  expect finishes(edit works, tick: tick)
  Keepsake(works.yard).lines
}
