import ./chalk { Line }
import ./sculpture
import ./works { Works }

test "a sculpture of any size is inside the frame, and propped above the plinth" {
  var works = Works(1)
  works.redraw([Line.along([Point(40.0, 90.0), each(Point(40.0, 90.0), Point(1360.0, 530.0))])])
  expect mount(sculpture.pieces(works.yard)) is none
  for _ in 0..400 { works.advance(0.2) }

  pieces = sculpture.pieces(works.yard)
  Mount { frame, plinth, props } = mount(pieces) else panic("there's no mount")
  expect not props.is_empty() and props.all(prop => plinth.left < prop.x < plinth.right)
  for point in pieces.flat_map(piece => piece.outline()) {
    expect frame.has(point) and point.y < plinth.top
  }
}
