// Chalk lines, and the stretches that they're divided into.
import ./geometry { Point, path_length }

// Lines and objects both have a point about this often, so they can be compared point by point.
pub const step = 8.0

pub data Line { points: List<Point> } where points.size >= 2

// Evens out the trail that a hand left. One that goes nowhere is a dot, which is one step long.
pub fn Line.along(trail: [Point]) -> Line {
  require not trail.is_empty()

  length = path_length(trail)
  if length < step { return dot(trail[0]) }
  steady = smoothed(divided(trail, steps_in(length) * 3))
  steps = steps_in(path_length(steady))
  if steps == 1 { dot(steady[steady.size / 2]) } else { Line { points: divided(steady, steps) } }
}

pub fn Line.steps(self) -> Int { @points.size - 1 }

fn dot(at: Point) -> Line {
  half = Point(step / 2.0, 0.0)
  Line { points: [at - half, at + half] }
}

fn steps_in(length: F64) -> Int { (length / step).round().to_int_clamped(low: 1) }

// The points that divide a path into parts of equal length, including both of its ends.
fn divided(path: [Point], parts: Int) -> List<Point> {
  spacing = path_length(path) / F64(parts)
  var points: List<Point> = [path[0]], walked = 0.0
  for i in 1..path.size {
    length = path[i - 1].distance_to(path[i])
    while points.size < parts and F64(points.size) * spacing < walked + length {
      points.push(path[i - 1].toward(path[i], (F64(points.size) * spacing - walked) / length))
    }

    walked += length
  }

  points.push(path[path.size - 1])
  points
}

// A shaky line is longer than it looks, so nothing would match it. Its ends stay where they are.
fn smoothed(take path: List<Point>) -> List<Point> {
  for _ in 0..3 {
    before = copy path
    for i in 1..path.size - 1 {
      path[i] = (before[i - 1] + before[i] * 2.0 + before[i + 1]) / 4.0
    }
  }

  path
}

// The part of the line with this id that lies between two of its points.
pub data Stretch { line: Int, from: Size, to: Size } where from < to

pub fn Stretch.steps(self) -> Int { @to - @from }

// The one step that begins at point `at` of a line.
pub spec data Spot { line: Int, at: Int }

pub spec fn Stretch.has(self, spot: Spot) -> Bool { @line == spot.line and @from <= spot.at < @to }

pub spec fn Stretch.is_within(self, other: Stretch) -> Bool {
  @line == other.line and other.from <= @from and @to <= other.to
}

pub spec fn Stretch.is_clear_of(self, others: [Stretch]) -> Bool {
  every other in others { not @overlaps(other) }
}

// How many of the stretches include a step.
pub spec fn layers(stretches: [Stretch], spot: Spot) -> Int {
  stretches.count(stretch => stretch.has(spot))
}

pub spec fn is_drawn(lines: Map<Int, Line>, spot: Spot) -> Bool {
  lines.get(spot.line) is some(drawn) and 0 <= spot.at < drawn.points.size - 1
}

// Stretches that only meet at an end don't overlap.
pub fn Stretch.overlaps(self, other: Stretch) -> Bool {
  claim result == (@line == other.line and max(@from, other.from) < min(@to, other.to))

  @line == other.line and @from < other.to and other.from < @to
}

// Whether one ends where the other begins.
pub fn Stretch.adjoins(self, other: Stretch) -> Bool {
  claim result == (@line == other.line and max(@from, other.from) == min(@to, other.to))

  @line == other.line and (@to == other.from or other.to == @from)
}

// The parts of this stretch that none of the others covers, in order.
pub fn Stretch.without(self, others: [Stretch]) -> List<Stretch> {
  claim every spot: Spot {
    layers(result, spot) == Int(@has(spot) and layers(others, spot) == 0)
  }

  // It's cut nowhere else.
  claim every clear: Stretch {
    if clear.is_within(self) and clear.is_clear_of(others) {
      any part in result { clear.is_within(part) }
    }
  }

  var parts = List<Stretch>(), from = @from
  covering = others.filter(other => @overlaps(other)).sorted_by(other => other.from)
  for i, other in covering {
    invariant @from <= from and every done in covering[..i] { done.to <= from }
    invariant every spot: Spot {
      layers(parts, spot) == Int(spot.at < from and @has(spot) and layers(others, spot) == 0)
    }

    invariant every clear: Stretch {
      if clear.is_within(self) and clear.is_clear_of(others) and clear.from < from {
        any part in parts { clear.is_within(part) }
      }
    }

    if from < other.from { parts.push(Stretch { line: @line, from, to: other.from }) }
    from = max(from, other.to)
  }

  if from < @to { parts.push(Stretch { line: @line, from, to: @to }) }
  parts
}

// The parts of the lines that none of the stretches covers.
pub fn uncovered(lines: Map<Int, Line>, taken: [Stretch]) -> List<Stretch> {
  claim every spot: Spot {
    layers(result, spot) == Int(is_drawn(lines, spot) and layers(taken, spot) == 0)
  }

  var parts = List<Stretch>()
  for id, line in lines {
    invariant every spot: Spot {
      layers(parts, spot)
        == Int(not _rest.has(spot.line) and is_drawn(lines, spot) and layers(taken, spot) == 0)
    }

    parts.append(Stretch { line: id, from: 0, to: line.steps() }.without(taken))
  }

  parts
}
