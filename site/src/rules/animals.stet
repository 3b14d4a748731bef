// Ready-made sketches, for someone who'd rather watch than draw.
import ./chalk { Line }
import ./geometry { Point }

pub table Animal | label: Str {
  fish           | "Fish"
  cat            | "Cat"
  heron          | "Heron"
  elephant       | "Elephant"
  snail          | "Snail"
}

// Where on the wall a sketch's own coordinates begin.
const origin = Point(380.0, 96.0)

// Each row is a curve through some points, in which a star marks a sharp corner.
fn sketch(animal: Animal) -> Str {
  match animal {
    :fish => """
      20,215* 100,130 230,92 370,125 490,195* 560,130 630,95* 595,215 630,335* 560,300 490,240* 370,305 230,335 100,305 35,262* 85,240* 20,215
      195,95 255,15* 350,45 415,148
      172,112 212,215 172,325
      265,225* 365,190* 345,270* 265,225
      255,335 320,405* 365,308
      120,185
      """
    :cat => """
      175,100 168,8* 235,55* 295,55* 362,8* 355,100 340,165 265,200 190,165 175,100
      335,172 420,235 465,325 450,412* 170,412* 205,380* 195,320 182,250 205,182
      452,405 540,390 578,325 542,240 560,175 615,165
      400,300 335,310 315,360 340,410
      258,300 258,410
      205,148 100,128
      208,162 112,195
      325,148 430,128
      322,162 418,182
      226,110
      304,110
      265,150
      """
    :heron => """
      70,78* 195,40* 235,14 280,35 282,95 258,145 282,172 355,160 455,210 560,305* 445,297 340,285 250,240 203,168 228,112 210,80* 70,78
      305,205 365,247 465,262
      345,287 340,422* 285,424
      395,293 440,345* 372,368* 366,398
      272,28 330,14 385,40
      236,50
      """
    :elephant => """
      35,205* 52,268 100,262 112,165 145,70 225,35 305,62* 405,45 515,78 565,180 555,290 560,418* 490,418* 475,315* 405,325 325,315* 315,418* 245,418* 240,300 220,228* 175,228* 150,292 85,325 20,290 -2,212* 35,205
      240,88 315,98 342,168 298,238 248,190
      560,150 608,210 614,295
      180,128
      """
    :snail => """
      372,212 400,195 417,232 375,270 320,235 328,165 402,132 472,180 478,275 395,338 282,318 235,210 288,95 410,58 525,122 556,245 512,355
      512,355 572,382 635,412* 400,414 170,408 92,360 66,272 78,205 130,188 166,240 195,308 285,322
      90,195 68,138 36,104
      134,190 146,132 174,92
      32,100
      177,87
      112,240
      """
  }
}

// The outline comes last, since the crane begins with the newest line.
pub fn Animal.lines(self) -> List<Line> {
  rows = sketch(self).lines().reversed()
  rows.map(row => Line.along(curve_through(row.words().list().map(read_knot))))
}

data Knot { at: Point, is_corner: Bool }

fn read_knot(word: Str) -> Knot {
  (x, some(y)) = (word.strip_suffix("*") else word).cut(',') else panic("a point has no comma")
  Knot { at: origin + Point(read_number(x), read_number(y)), is_corner: word.ends_with("*") }
}

fn read_number(text: Str) -> F64 { text.to_float() else panic("a sketch has a bad number") }

// This is a Catmull-Rom spline.
fn curve_through(knots: [Knot]) -> List<Point> {
  var trail: List<Point> = [knots[0].at]
  for i in 1..knots.size {
    (from, to) = (knots[i - 1].at, knots[i].at)
    controls = [from, from + pull(knots, i - 1), to - pull(knots, i), to]
    for part in 1..=12 { trail.push(bezier(controls, F64(part) / 12.0)) }
  }

  trail
}

fn pull(knots: [Knot], i: Int) -> Point {
  if knots[i].is_corner { return Point(0.0, 0.0) }
  (knots[min(i + 1, knots.size - 1)].at - knots[max(i - 1, 0)].at) / 6.0
}

fn bezier(controls: [Point], share: F64) -> Point {
  if controls.size == 1 { return controls[0] }
  bezier(List.filled_by(controls.size - 1, i => controls[i].toward(controls[i + 1], share)), share)
}
