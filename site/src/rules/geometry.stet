// Points, paths, and the ways in which a rigid object can be put down.

// A position in the scene, with y pointing down.
pub data Point { x: F64, y: F64 }
pub Point is vector

pub fn Point.new(x: F64, y: F64) -> Point { Point { x, y } }
pub fn Point.dot(self, other: Point) -> F64 { @x * other.x + @y * other.y }
pub fn Point.length(self) -> F64 { @dot(self).sqrt() }
pub fn Point.degrees(self) -> F64 { @y.atan2(@x).to_degrees() }
pub fn Point.distance_to(self, other: Point) -> F64 { (other - self).length() }
pub fn Point.toward(self, other: Point, share: F64) -> Point { self + (other - self) * share }

// The direction that is this many degrees clockwise from the right, with a length of 1.
pub fn heading(degrees: F64) -> Point {
  Point(degrees.to_radians().cos(), degrees.to_radians().sin())
}

// An object is flipped, then turned, then moved. A pose has no scale, so it can't resize anything.
pub data Pose { at: Point, degrees: F64 = 0.0, is_flipped: Bool = false }

// Where a point of the object ends up.
pub fn Pose.place(self, point: Point) -> Point {
  turn = heading(@degrees)
  y = if @is_flipped { -point.y } else { point.y }
  Point(@at.x + point.x * turn.x - y * turn.y, @at.y + point.x * turn.y + y * turn.x)
}

pub data Bounds { left: F64, top: F64, right: F64, bottom: F64 }

pub fn Bounds.around(points: [Point]) -> Bounds {
  require not points.is_empty()

  var (low, high) = (points[0], points[0])
  for point in points {
    low = Point(min(low.x, point.x), min(low.y, point.y))
    high = Point(max(high.x, point.x), max(high.y, point.y))
  }

  Bounds { left: low.x, top: low.y, right: high.x, bottom: high.y }
}

pub fn Bounds.width(self) -> F64 { @right - @left }
pub fn Bounds.height(self) -> F64 { @bottom - @top }
pub fn Bounds.center(self) -> Point { Point(@left + @right, @top + @bottom) / 2.0 }

pub fn Bounds.has(self, point: Point) -> Bool {
  @left <= point.x <= @right and @top <= point.y <= @bottom
}

// Whether any of a path is inside, even if that's only between two of its points.
pub fn Bounds.meets(self, path: [Point]) -> Bool {
  for i, point in path {
    if @meets_segment(path[max(i - 1, 0)], point) { return true }
  }

  false
}

// A segment misses if it's all beyond one edge, or if it has all four corners on one side of it.
fn Bounds.meets_segment(self, from: Point, to: Point) -> Bool {
  box = Bounds.around([from, to])
  if box.right < @left or @right < box.left or box.bottom < @top or @bottom < box.top {
    return false
  }

  across = Point(from.y - to.y, to.x - from.x)
  corners = [Point(@left, @top), Point(@right, @top), Point(@left, @bottom), Point(@right, @bottom)]
  sides = corners.map(corner => (corner - from).dot(across))
  sides.any(side => side <= 0.0) and sides.any(side => side >= 0.0)
}

pub fn Bounds.nearest_to(self, point: Point) -> Point {
  Point(point.x.clamp(@left, @right), point.y.clamp(@top, @bottom))
}

pub fn path_length(path: [Point]) -> F64 {
  var length = 0.0
  for i in 1..path.size { length += path[i - 1].distance_to(path[i]) }
  length
}

// The distance to the nearest part of a path, which may lie between two of its points.
pub fn Point.distance_to_path(self, path: [Point]) -> F64 {
  var nearest = F64.infinity()
  for i in 1..path.size {
    nearest = min(nearest, @distance_to_segment(path[i - 1], path[i]))
  }

  nearest
}

fn Point.distance_to_segment(self, from: Point, to: Point) -> F64 {
  @distance_to(from.toward(to, @share_along(from, to)))
}

// How far along a segment its nearest point is, from 0 to 1.
pub fn Point.share_along(self, from: Point, to: Point) -> F64 {
  along = to - from
  if along.dot(along) == 0.0 { return 0.0 }
  ((self - from).dot(along) / along.dot(along)).clamp(0.0, 1.0)
}
