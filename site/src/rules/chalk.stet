// Chalk lines, and the stretches that they're divided into.
import ./geometry { Point, path_length }

// Lines and objects both have a point about this often, so they can be compared point by point.
pub const step = 8.0

pub data Line { points: List<Point> } where points.size >= 2

// Evens out the trail that a hand left. One that goes nowhere is a dot, which is one step long.
pub fn Line.along(trail: [Point]) -> Line {
  require not trail.is_empty()

  length = path_length(trail)
  if length < step { return dot(trail[0]) }
  steady = smoothed(divided(trail, steps_in(length) * 3))
  steps = steps_in(path_length(steady))
  if steps == 1 { dot(steady[steady.size / 2]) } else { Line { points: divided(steady, steps) } }
}

pub fn Line.steps(self) -> Int { @points.size - 1 }

fn dot(at: Point) -> Line {
  half = Point(step / 2.0, 0.0)
  Line { points: [at - half, at + half] }
}

fn steps_in(length: F64) -> Int { (length / step).round().to_int_clamped(low: 1) }

// The points that divide a path into parts of equal length, including both of its ends.
fn divided(path: [Point], parts: Int) -> List<Point> {
  spacing = path_length(path) / F64(parts)
  var points: List<Point> = [path[0]], walked = 0.0
  for i in 1..path.size {
    length = path[i - 1].distance_to(path[i])
    while points.size < parts and F64(points.size) * spacing < walked + length {
      points.push(path[i - 1].toward(path[i], (F64(points.size) * spacing - walked) / length))
    }

    walked += length
  }

  points.push(path[path.size - 1])
  points
}

// A shaky line is longer than it looks, so nothing would match it. Its ends stay where they are.
fn smoothed(take path: List<Point>) -> List<Point> {
  for _ in 0..3 {
    before = copy path
    for i in 1..path.size - 1 {
      path[i] = (before[i - 1] + before[i] * 2.0 + before[i + 1]) / 4.0
    }
  }

  path
}

// The part of the line with this id that lies between two of its points.
pub data Stretch { line: Int, from: Size, to: Size } where from < to

pub fn Stretch.steps(self) -> Int { @to - @from }

// Stretches that only meet at an end don't overlap.
pub fn Stretch.overlaps(self, other: Stretch) -> Bool {
  claim result == (@line == other.line and max(@from, other.from) < min(@to, other.to))

  @line == other.line and @from < other.to and other.from < @to
}

// The parts of this stretch that none of the others covers, in order.
pub fn Stretch.without(self, others: [Stretch]) -> List<Stretch> {
  var parts = List<Stretch>(), from = @from
  for other in others.filter(other => @overlaps(other)).sorted_by(other => other.from) {
    if from < other.from { parts.push(Stretch { line: @line, from, to: other.from }) }
    from = max(from, other.to)
  }

  if from < @to { parts.push(Stretch { line: @line, from, to: @to }) }
  parts
}
