// Reads the pieces in a downloaded picture back into shapes, so that tests can ask where there's
// metal. It knows just the SVG that scrap is drawn with, and panics at any other tag or command.
import html { Tag }
import ../driver { numbers_in, read_pose }
import ../rules/geometry { Bounds, Point, Pose, heading }

// What a tag has from the groups around it. The innermost pose comes first.
data Style {
  poses: List<Pose> = [],
  fill: Text = "#000",
  stroke: Text = "none",
  width: F64 = 1.0,
  cap: Text = "butt",
  is_dashed: Bool = false,
}

// Its outlines are as they're written, before any pose.
pub type Shape { outlines: List<List<Point>>, style: Style }

// The shapes of each piece, which lie as its spine does before the piece is posed.
pub fn read_pieces(picture: Str) -> List<List<Shape>> {
  var pieces = List<List<Shape>>(), groups = List<Style>()
  for token in html.tokens(picture) {
    if token is :end("g") { _ = groups.pop() }
    :start(tag) = token else continue
    if tag.get("class") == "piece" {
      pieces.push([])
      groups.push(Style {})
    } else if copy groups.last() is some(around) {
      style = around.within(tag)
      if tag.name == "g" {
        groups.push(style)
      } else {
        pieces[pieces.size - 1].push(Shape { outlines: read_outlines(tag), style })
      }
    }
  }

  pieces
}

fn Style.within(self, tag: Tag) -> Style {
  Style {
    poses: if tag.get("transform") is some(text) { [read_pose(text)] + @poses } else { @poses },
    fill: tag.get("fill") else @fill,
    stroke: tag.get("stroke") else @stroke,
    width: number(tag, "stroke-width", default: @width),
    cap: tag.get("stroke-linecap") else @cap,
    is_dashed: @is_dashed or tag.get("stroke-dasharray") is not none,
  }
}

fn number(tag: Tag, name: Str, default: F64 = 0.0) -> F64 {
  text = tag.get(name) else return default
  text.to_float() else panic("an attribute isn't a number")
}

fn read_outlines(tag: Tag) -> List<List<Point>> {
  center = Point(number(tag, "cx"), number(tag, "cy"))
  match tag.name {
    "path" => read_path(tag.get("d") else panic("a path has no outline"))
    "circle" => [oval(center, number(tag, "r"), number(tag, "r"))]
    "ellipse" => [oval(center, number(tag, "rx"), number(tag, "ry"))]
    "rect" => {
      (left, top) = (number(tag, "x"), number(tag, "y"))
      (right, bottom) = (left + number(tag, "width"), top + number(tag, "height"))
      [corners(Bounds { left, top, right, bottom })]
    }
    else => panic("a piece has a tag that isn't known")
  }
}

fn oval(center: Point, across: F64, down: F64) -> List<Point> {
  List.filled_by(25, i => {
    way = heading(F64(i) * 15.0)
    center + Point(way.x * across, way.y * down)
  })
}

fn corners(box: Bounds) -> List<Point> {
  Bounds { left, top, right, bottom } = box
  [Point(left, top), Point(right, top), Point(right, bottom), Point(left, bottom), Point(left, top)]
}

const letters = ascii_set_where(c => c is 'a'..='z' | 'A'..='Z')

table arity(command: u8) -> Int {
  'h' or 'H' or 'v' or 'V' => 1
  'a'                      => 7
  else                     => 2
}

fn read_path(d: Str) -> List<List<Point>> {
  var outlines = List<List<Point>>(), pen = Point(0.0, 0.0), at = 0
  while at < d.size {
    command = d[at]
    end = at + 1 + d.bytes[at + 1..].find_in_or_end(letters)
    if command is 'm' | 'M' { outlines.push([]) }
    edit outline = outlines[outlines.size - 1]
    if command == 'z' {
      pen = outline[0]
      outline.push(pen)
    }

    for numbers in numbers_in(d[at + 1..end]).chunks(arity(command)) {
      outline.extend(follow(command, numbers, pen))
      pen = outline[outline.size - 1]
    }

    at = end
  }

  outlines
}

fn follow(command: u8, numbers: [F64], pen: Point) -> List<Point> {
  match (command, numbers) {
    ('M' | 'L', [x, y]) => [Point(x, y)]
    ('m' | 'l', [x, y]) => [pen + Point(x, y)]
    ('H', [x]) => [Point(x, pen.y)]
    ('h', [x]) => [Point(pen.x + x, pen.y)]
    ('V', [y]) => [Point(pen.x, y)]
    ('v', [y]) => [Point(pen.x, pen.y + y)]
    ('a', [radius, other, _, large, sweep, x, y]) if radius == other =>
      arc(pen, pen + Point(x, y), radius, large == 1.0, sweep == 1.0)
    else => panic("a path has a command that isn't known")
  }
}

fn arc(from: Point, to: Point, radius: F64, is_large: Bool, is_clockwise: Bool) -> List<Point> {
  half_chord = from.distance_to(to) / 2.0
  reach = max(radius, half_chord)
  small = 2.0 * (half_chord / reach).asin().to_degrees()
  way = if is_clockwise { 1.0 } else { -1.0 }
  turn = way * (if is_large { 360.0 - small } else { small })
  start = (to - from).degrees() - turn / 2.0 - way * 90.0
  center = from - heading(start) * reach
  List.filled_by(36, i => center + heading(start + turn * F64(i + 1) / 36.0) * reach)
}

fn Shape.placed(self, points: [Point]) -> List<Point> {
  var placed: List<Point> = points
  for pose in @style.poses { placed = placed.map(point => pose.place(point)) }
  placed
}

// The box that a browser gives for this shape, once its object is posed.
pub fn Shape.box(self, pose: Pose) -> Bounds {
  own = Bounds.around(@outlines.flatten())
  Bounds.around(@placed(corners(own)).map(point => pose.place(point)))
}

// How far from a path any of its paint may be, judging by its corners and its stroke.
pub fn Shape.farthest_from(self, path: [Point]) -> F64 {
  distances = @placed(@outlines.flatten()).map(point => point.distance_to_path(path))
  farthest = distances.max() else panic("a shape has no points")
  if @style.stroke == "none" { farthest } else { farthest + @style.width / 2.0 }
}

// The distance to its solid paint. Dashes and see-through colors don't count as metal.
pub fn Shape.distance_to(self, point: Point) -> F64 {
  var nearest = F64.infinity()
  for outline in @outlines.map(points => @placed(points)) {
    if is_solid(@style.fill) { nearest = min(nearest, distance_to_fill(point, outline)) }
    if is_solid(@style.stroke) and not @style.is_dashed {
      nearest = min(nearest, distance_to_stroke(point, outline, @style))
    }
  }

  nearest
}

fn is_solid(color: Str) -> Bool { color.starts_with("#") and color.size is 4 | 7 }

fn distance_to_fill(point: Point, outline: [Point]) -> F64 {
  ring = outline + outline[..1]
  var is_inside = false
  for i in 1..ring.size {
    (a, b) = (ring[i - 1], ring[i])
    if (a.y > point.y) == (b.y > point.y) { continue }
    if a.toward(b, (point.y - a.y) / (b.y - a.y)).x > point.x { is_inside = not is_inside }
  }

  if is_inside { 0.0 } else { point.distance_to_path(ring) }
}

// A stroke is a band along each segment, and a disc at each joint and each round cap.
fn distance_to_stroke(point: Point, outline: [Point], style: Style) -> F64 {
  half = style.width / 2.0
  var nearest = F64.infinity()
  for i, to in outline {
    if style.cap == "round" or 0 < i < outline.size - 1 {
      nearest = min(nearest, max(point.distance_to(to) - half, 0.0))
    }

    from = outline.get(i - 1) else continue
    side = heading((to - from).degrees() + 90.0) * half
    band = [from + side, to + side, to - side, from - side]
    nearest = min(nearest, distance_to_fill(point, band))
  }

  nearest
}

fn measure(markup: Str, x: F64, y: F64) -> Text {
  read_pieces(`<g class="piece">` + markup + "</g>")[0][0].distance_to(Point(x, y)).to_fixed(1)
}

test measure {
  `<circle cx="3" r="2"/>`, 9.0, 0.0                                   => "4.0"
  `<rect x="1" y="2" width="4" height="6"/>`, 8.0, 12.0                => "5.0"
  `<path d="M0 0h10v-10H0z"/>`, 5.0, -5.0                              => "0.0"
  `<path d="M0 0h10v-10H0z" fill="#fff6"/>`, 5.0, -5.0                 => "Infinity"
  `<path d="M0 0a5 5 0 0 1 6 0"/>`, 3.0, -20.0                         => "19.0"
  `<path d="M0 0a5 5 0 1 0 6 0"/>`, 3.0, 20.0                          => "11.0"
  `<g transform="translate(0 5) rotate(90)"><circle cx="3" r="1"/></g>`, 0.0, 0.0 => "7.0"
  `<path d="M0 0H9" stroke="#000" stroke-width="4"/>`, 4.0, 5.0        => "3.0"
  `<path d="M0 0H9" stroke="#000" stroke-width="4"/>`, 14.0, 0.0       => "5.0"
  `<path d="M0 0H9" stroke="#000" stroke-linecap="round"/>`, 14.0, 0.0 => "4.5"
}
