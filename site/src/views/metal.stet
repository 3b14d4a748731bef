// The parts that objects are drawn from. Their colors are attributes and not styles, so that a
// downloaded picture keeps them.
import ../rules/fit { weld_reach }
import ../rules/geometry { Point, Pose }
import ../rules/scrap { Finish }
import ./svg

pub const ink: Literal = "#14110f"

pub data Paint { base: Literal, light: Literal, dark: Literal }

fn Paint.new(base: Literal, light: Literal, dark: Literal) -> Paint { Paint { base, light, dark } }

pub table paint_of(finish: Finish) -> Paint {
  :steel  => Paint("#aab6bd", "#eef4f6", "#66737c")
  :iron   => Paint("#7b8088", "#b4bac2", "#494d55")
  :rust   => Paint("#b0582c", "#e2935a", "#6e3119")
  :brass  => Paint("#cfa23f", "#f8e39a", "#86631d")
  :copper => Paint("#cf7a4b", "#fbc49c", "#8a4524")
  :red    => Paint("#cf4436", "#f6937f", "#85251e")
  :teal   => Paint("#3ea593", "#a0e3d0", "#20655c")
  :yellow => Paint("#e8b730", "#fde896", "#9c7313")
  :blue   => Paint("#4a86c5", "#a6cdf2", "#2a5182")
}

pub const steel = paint_of(:steel)
pub const wood = Paint("#9a6a3c", "#cfa06a", "#5e3d1e")

// A round bar along a path, with an outline and a gleam.
pub view Rod(along: List<Point>, width: F64, paint: Paint) {
  live d = svg.path(along)

  <path d={@d} stroke={ink} stroke-width={width + 2.4}/>
  <path d={@d} stroke={paint.base} stroke-width={width}/>
  <path d={svg.path(beside(along, -width / 5.0))} stroke={paint.light} stroke-width={width / 4.5}/>
}

// Draws solid parts at one point of a spine, with x pointing toward the nearer end.
pub view At(spine: List<Point>, index: Int, fill: Literal, children: view()) {
  live outward = direction(spine, index) * (if index * 2 < spine.size - 1 { -1.0 } else { 1.0 })
  live pose = Pose { at: spine[index], degrees: @outward.degrees() }

  <g transform={svg.transform(@pose)} fill={fill} stroke={ink} stroke-width="1.2">children()</g>
}

fn direction(path: [Point], index: Int) -> Point {
  along = path[min(index + 1, path.size - 1)] - path[max(index - 1, 0)]
  along / along.length()
}

// A path that runs alongside another. Spines bend toward the positive side.
pub fn beside(path: [Point], distance: F64) -> List<Point> {
  List.filled_by(path.size, i => {
    along = direction(path, i)
    path[i] + Point(-along.y, along.x) * distance
  })
}

// Goes back and forth between two distances from a path, once in each step.
pub fn zigzag(path: [Point], near: F64, far: F64, lean: F64 = 0.5) -> List<Point> {
  (roots, tips) = (beside(path, near), beside(path, far))
  var points: List<Point> = [roots[0]]
  for i in 1..path.size { points.extend([tips[i - 1].toward(tips[i], lean), roots[i]]) }
  points
}

// The blob is a little wider than a weld's reach, so it covers the ends of both its pieces.
pub view Weld(at: Point) {
  <g transform={svg.moved_to(at)}>
    <circle r={weld_reach + 1.0} fill="#6f6a72" stroke={ink} stroke-width="1.2"/>
    <circle cx="-1.2" cy="-1.4" r="1.7" fill="#c9c3c9"/>
  </g>
}
