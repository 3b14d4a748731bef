// What's on the wall, as someone who looks at it would tell it.
import ./chalk { Line, Stretch }
import ./fit { Fit }
import ./geometry { Point }
import ./scrap { Scrap }
import ./yard { Yard }

// A welded object. There's a weld at each end of its stretch.
pub data Piece { key id: Int, scrap: Scrap, fit: Fit, welds: List<Point> }

// Where its spine lies on the wall.
pub fn Piece.outline(self) -> List<Point> { @scrap.spine.map(point => @fit.pose.place(point)) }

// A nut or a cog is wider than it's long, so it hides its own welds.
pub fn Piece.showing_welds(self) -> List<Point> {
  if @scrap.steps() == 1 { [] } else { @welds }
}

// The pieces, in order along each line.
pub fn pieces(yard: Yard) -> List<Piece> {
  var found = List<Piece>()
  for id, object in yard.objects {
    :sculpture(fit) = object.place else continue
    found.push(Piece { id, scrap: object.scrap, fit, welds: ends_of(yard, fit.stretch) })
  }

  found.sorted_by(piece => (piece.fit.stretch.line, piece.fit.stretch.from))
}

// The stretches that have nothing welded to them yet.
pub fn bare_chalk(yard: Yard) -> List<Stretch> {
  welded = pieces(yard).map(piece => piece.fit.stretch)
  var bare = List<Stretch>()
  for id, line in yard.lines {
    bare.append(Stretch { line: id, from: 0, to: line.steps() }.without(welded))
  }

  bare
}

pub fn points_of(yard: Yard, stretch: Stretch) -> List<Point> {
  line = yard.lines.get(stretch.line) else panic("a stretch has no line")
  line.points[stretch.from..stretch.to + 1]
}

pub fn ends_of(yard: Yard, stretch: Stretch) -> List<Point> {
  points = points_of(yard, stretch)
  [points[0], points[points.size - 1]]
}

pub fn steps_drawn(yard: Yard) -> Int { yard.lines.values().sum(line => line.steps()) }

// This rounds down, so it's only 100 once there's no chalk left.
pub fn percent_welded(yard: Yard) -> Int {
  drawn = steps_drawn(yard)
  if drawn == 0 { 0 } else { 100 * pieces(yard).sum(piece => piece.scrap.steps()) / drawn }
}

// The id of the piece that the pointer is on.
pub fn piece_at(welded: [Piece], pointer: Point, radius: F64) -> Int? {
  nearest = try welded.min_by(piece => pointer.distance_to_path(piece.outline()))
  if pointer.distance_to_path(nearest.outline()) <= radius { nearest.id } else { none }
}

// The line that the pointer is on, whether that's chalk or metal.
pub fn line_at(yard: Yard, pointer: Point, radius: F64) -> Line? {
  nearest = try yard.lines.values().min_by(line => pointer.distance_to_path(line.points))
  if pointer.distance_to_path(nearest.points) <= radius { nearest } else { none }
}
