// What's on the wall, as someone who looks at it would tell it.
import ./chalk { Spot, Stretch, is_drawn, layers, uncovered }
import ./fit { Fit }
import ./geometry { Point }
import ./scrap { Scrap }
import ./yard { Object, Yard }

// A welded object. There's a weld at each end of its stretch.
pub data Piece { key id: Int, scrap: Scrap, fit: Fit, welds: List<Point> }

// Where its spine lies on the wall.
pub fn Piece.outline(self) -> List<Point> { @scrap.spine_in(@fit.pose) }

// A nut or a cog is wider than it's long, so it hides its own welds.
pub fn Piece.showing_welds(self) -> List<Point> {
  if @scrap.steps() == 1 { [] } else { @welds }
}

// The pieces, in order along each line.
pub fn pieces(yard: Yard) -> List<Piece> {
  // They're just the welded objects, once each.
  claim every piece in result { is_welded(yard, piece) }
  claim every id, object in yard.objects {
    if object.place is :sculpture(_) {
      any piece in result { piece.id == id }
    }
  }

  claim every i, a in result {
    every j, b in result {
      i == j or (a.scrap.seed != b.scrap.seed and not a.fit.stretch.overlaps(b.fit.stretch))
    }
  }

  var found = List<Piece>()
  for id, object in yard.objects {
    invariant every piece in found { is_welded(yard, piece) and not _rest.has(piece.id) }
    invariant every i, a in found {
      every j, b in found { i == j or a.id != b.id }
    }

    :sculpture(fit) = object.place else continue
    found.push(Piece { id, scrap: object.scrap, fit, welds: ends_of(yard, fit.stretch) })
  }

  found.sorted_by(piece => (piece.fit.stretch.line, piece.fit.stretch.from))
}

// The yard has this piece in its sculpture, and its welds are at the two ends of its stretch.
spec fn is_welded(yard: Yard, piece: Piece) -> Bool {
  stretch = piece.fit.stretch
  line = yard.lines.get(stretch.line) else return false
  identical(
    yard.objects.get(piece.id),
    some(Object { scrap: piece.scrap, place: :sculpture(piece.fit) }),
  )
    and stretch.to < line.points.size
    and identical(piece.welds, [line.points[stretch.from], line.points[stretch.to]])
}

// The stretches that have nothing welded to them yet.
pub fn bare_chalk(yard: Yard) -> List<Stretch> {
  // Each step of a line is bare chalk or under one piece, and there's neither anywhere else.
  claim every spot: Spot {
    layers(result, spot) + pieces(yard).count(piece => piece.fit.stretch.has(spot))
      == Int(is_drawn(yard.lines, spot))
  }

  uncovered(yard.lines, pieces(yard).map(piece => piece.fit.stretch))
}

pub fn points_of(yard: Yard, stretch: Stretch) -> List<Point> {
  line = yard.lines.get(stretch.line) else panic("a stretch has no line")
  line.points[stretch.from..stretch.to + 1]
}

pub fn ends_of(yard: Yard, stretch: Stretch) -> List<Point> {
  points = points_of(yard, stretch)
  [points[0], points[points.size - 1]]
}

pub fn steps_drawn(yard: Yard) -> Int { yard.lines.values().sum(line => line.steps()) }

// This rounds down, so it's only 100 once there's no chalk left.
pub fn percent_welded(yard: Yard) -> Int {
  drawn = steps_drawn(yard)
  if drawn == 0 { 0 } else { 100 * pieces(yard).sum(piece => piece.scrap.steps()) / drawn }
}
