// Works the page as a person would, and reads back what it has drawn.
import json
import test_tabs { BrowserTab, css, open_tab, wait }
import ./rules/geometry { Point, Pose }
import ./rules/keepsake { Keepsake, KeptLine }
import ./rules/scrap { Scrap }

pub const stage = css(".stage")

pub fn open_page() -> BrowserTab {
  tab = open_tab("/")
  tab.set_frame_rate(5)
  tab.click("Clear wall")
  wait(400ms)
  tab
}

pub fn put_up(tab: BrowserTab, lines: List<KeptLine>) {
  tab.store(:local, "sculpture", json.encode(Keepsake { lines }))
  wait(200ms)
}

pub fn saved_lines(tab: BrowserTab) -> List<KeptLine> {
  json.decode<Keepsake>(tab.stored(:local, "sculpture") else panic("nothing is saved")).lines
}

pub fn draw(tab: BrowserTab, corners: [(F64, F64)]) {
  for i, (x, y) in corners {
    tab.point_at(stage, x, y)
    if i == 0 { tab.pointer_down() }
  }

  tab.pointer_up()
}

pub fn wait_until_built(tab: BrowserTab) {
  for _ in 0..90 {
    if tab.count(css(".bare")) > 0 { wait(2s) } else { return }
  }

  panic("there's still chalk after three minutes")
}

pub fn numbers_in(text: Str) -> List<F64> {
  var spaced = ""
  for c in text.bytes {
    if c == '-' { spaced.push(' ') }
    spaced.push(if c is '0'..='9' | '.' | '-' { c } else { ' ' })
  }

  spaced.words().list().map(word => word.to_float() else panic("that isn't a number"))
}

fn attribute(tab: BrowserTab, selector: Str, name: Str) -> Text {
  tab.attribute(css(selector), name) else panic("an attribute is missing")
}

pub fn position_of(tab: BrowserTab, selector: Str) -> Point {
  numbers = numbers_in(attribute(tab, selector, "transform"))
  Point(numbers[0], numbers[1])
}

pub fn pose_of(tab: BrowserTab, selector: Str) -> Pose {
  read_pose(attribute(tab, selector, "transform"))
}

// This also checks that the transform only moves, turns and flips.
pub fn read_pose(transform: Str) -> Pose {
  numbers = numbers_in(transform)
  expect transform.starts_with("translate(") and transform.contains(") rotate(")
  expect numbers.size == 3 or numbers[3..] == [1.0, -1.0]
  Pose { at: Point(numbers[0], numbers[1]), degrees: numbers[2], is_flipped: numbers.size > 3 }
}

// Each stretch of chalk that shows, as its two ends.
pub fn chalk_ends(tab: BrowserTab) -> List<(Point, Point)> {
  List.filled_by(tab.count(css(".bare")), i => {
    numbers = numbers_in(attribute(tab, ".bare:nth-child({i + 1}) .core", "d"))
    last = numbers.size - 2
    (Point(numbers[0], numbers[1]), Point(numbers[last], numbers[last + 1]))
  })
}

pub fn is_at(point: Point, x: F64, y: F64) -> Bool { point.distance_to(Point(x, y)) < 1.0 }

pub data Seen { id: Int, scrap: Scrap, pose: Pose }

pub fn Seen.spine(self) -> List<Point> { @scrap.spine.map(point => @pose.place(point)) }

pub fn see(tab: BrowserTab, selector: Str) -> Seen {
  id = attribute(tab, selector, "data-id").to_int() else panic("an object has no id")
  seed = attribute(tab, selector, "data-seed").to_int() else panic("an object has no seed")
  Seen { id, scrap: Scrap(seed), pose: pose_of(tab, selector) }
}

pub fn welded(tab: BrowserTab) -> List<Seen> {
  count = tab.count(css(".sculpture .object"))
  List.filled_by(count, i => see(tab, ".sculpture .object:nth-child({i + 1})"))
}

// How many times an object is drawn in the river, on the crane and in the sculpture.
pub fn places_of(tab: BrowserTab, id: Int) -> List<Int> {
  ["river", "crane", "sculpture"].map(place => tab.count(css(".{place} .object[data-id='{id}']")))
}

pub fn point_at(tab: BrowserTab, piece: Seen) {
  middle = piece.pose.place(piece.scrap.grip())
  tab.point_at(stage, middle.x, middle.y)
}

pub fn ids(pieces: [Seen]) -> List<Int> { pieces.map(piece => piece.id) }

// A page with one finished line, which is 50 steps long.
pub fn open_with_sculpture() -> BrowserTab {
  tab = open_page()
  draw(tab, [(500.0, 300.0), (900.0, 300.0)])
  wait_until_built(tab)
  wait(1s)
  tab
}

pub fn welds(tab: BrowserTab) -> List<Point> {
  count = tab.count(css(".welds > g"))
  List.filled_by(count, i => position_of(tab, ".welds > g:nth-child({i + 1})"))
}
