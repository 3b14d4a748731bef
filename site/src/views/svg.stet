// Writes geometry as SVG attributes.
import ../rules/geometry { Bounds, Point, Pose }

fn pair(point: Point) -> Text { "{point.x.to_fixed(2)} {point.y.to_fixed(2)}" }

pub fn path(points: [Point]) -> Text { "M" + points.map(pair).join("L") }
pub fn moved_to(point: Point) -> Text { "translate({pair(point)})" }

pub fn transform(pose: Pose) -> Text {
  flip = if pose.is_flipped { " scale(1 -1)" } else { "" }
  "{moved_to(pose.at)} rotate({pose.degrees.to_fixed(2)}){flip}"
}

pub fn view_box(bounds: Bounds) -> Text {
  "{bounds.left} {bounds.top} {bounds.width()} {bounds.height()}"
}

expect path([Point(1.0, 2.0), Point(3.5, -4.0)]) == "M1.00 2.00L3.50 -4.00"

expect transform(Pose { at: Point(1.0, 2.0), degrees: 30.0, is_flipped: true })
  == "translate(1.00 2.00) rotate(30.00) scale(1 -1)"
