// Objects and lines for the rules' tests.
import ./chalk { Line, Stretch }
import ./geometry { Point }
import ./scrap { Scrap, shaped }

pub fn bar(steps: Int, seed: Int = 0) -> Scrap {
  spine = List.filled_by(steps + 1, i => Point(F64(i * 8 - steps * 4), 0.0))
  shaped(spine, seed: seed)
}

// It runs to the right from (100, 200).
pub fn level_line(steps: Int) -> Line {
  Line { points: List.filled_by(steps + 1, i => Point(F64(100 + i * 8), 200.0)) }
}

pub fn whole(line: Line, id: Int = 0) -> Stretch { Stretch { line: id, from: 0, to: line.steps() } }
