// Works the page as a person would, and reads back what it has drawn.
import json
import test_tabs { BrowserTab, css, open_blank_tab, open_tab, wait }
import ./rules/geometry { Point, Pose }
import ./rules/keepsake { Keepsake, KeptLine }
import ./rules/samples { three_plugs, welded_row }
import ./rules/scrap { Scrap }

pub const stage = css(".stage")

// A first visit, with few frames so that waiting is cheap.
pub fn open_window() -> BrowserTab {
  tab = open_tab("/")
  tab.set_frame_rate(5)
  tab
}

// A page with a bare wall.
pub fn open_page() -> BrowserTab {
  tab = open_window()
  tab.click("Clear wall")
  wait(400ms)
  tab
}

// A page with one finished line, which is 50 steps long.
pub fn open_with_sculpture() -> BrowserTab {
  tab = open_page()
  draw(tab, [(500.0, 300.0), (900.0, 300.0)])
  wait_until_built(tab)
  wait(1s)
  tab
}

pub fn open_paused(lines: List<KeptLine>) -> BrowserTab {
  tab = open_page()
  tab.click("Pause")
  put_up(tab, lines)
  tab
}

pub fn open_to_turn(lines: List<KeptLine>) -> BrowserTab {
  tab = open_page()
  put_up(tab, lines)
  tab.click("Turn")
  tab
}

// The pieces are on 0 to 7, 7 to 13 and 13 to 20, of a line that runs right from (100, 200).
pub fn open_with_row_and_can() -> (BrowserTab, Seen) {
  tab = open_page()
  (tab, pause_for(tab, [welded_row(three_plugs)], is_can_of_five))
}

// A page that finds this sculpture saved from an earlier visit.
pub fn open_saved(lines: List<KeptLine>) -> BrowserTab {
  tab = open_blank_tab()
  store(tab, Keepsake { lines })
  tab.visit("/")
  tab
}

pub fn open_phone() -> BrowserTab {
  tab = open_blank_tab()
  tab.add_touch_screen()
  tab.resize(360, 740)
  tab.visit("/")
  tab.set_frame_rate(5)
  tab
}

// The page hears this as another tab's save.
pub fn store(tab: BrowserTab, sculpture: Keepsake) {
  tab.store(:local, "sculpture", json.encode(sculpture))
}

pub fn put_up(tab: BrowserTab, lines: List<KeptLine>) {
  store(tab, Keepsake { lines })
  wait(200ms)
}

pub fn saved_sculpture(tab: BrowserTab) -> Keepsake {
  json.decode<Keepsake>(tab.stored(:local, "sculpture") else panic("nothing is saved"))
}

pub fn saved_lines(tab: BrowserTab) -> List<KeptLine> { saved_sculpture(tab).lines }

pub fn draw(tab: BrowserTab, corners: [(F64, F64)]) {
  for i, (x, y) in corners {
    tab.point_at(stage, x, y)
    if i == 0 { tab.pointer_down() }
  }

  tab.pointer_up()
}

pub fn point_at(tab: BrowserTab, object: Seen) {
  tab.point_at(stage, object.grip().x, object.grip().y)
}

// Clicks wherever the mouse is.
pub fn click(tab: BrowserTab) {
  tab.pointer_down()
  tab.pointer_up()
}

// This waits first, so that it's never the second half of a double click.
pub fn click_on(tab: BrowserTab, object: Seen) {
  wait(1s)
  point_at(tab, object)
  click(tab)
}

pub fn finger_tap(tab: BrowserTab, at: Point) {
  tab.finger_down(stage, at.x, at.y)
  tab.finger_up()
}

// Points this many steps along a sample line, which runs right from (100, 200).
pub fn point_along(tab: BrowserTab, steps: F64) { tab.point_at(stage, 100.0 + steps * 8.0, 200.0) }

pub fn hold_at(tab: BrowserTab, object: Seen, steps: F64) {
  point_at(tab, object)
  tab.pointer_down()
  point_along(tab, steps)
}

pub fn drag_to(tab: BrowserTab, object: Seen, steps: F64) {
  hold_at(tab, object, steps)
  tab.pointer_up()
}

// Steers the cursor to within half a small stride of a point.
pub fn steer(tab: BrowserTab, to: Point) {
  if tab.count(css(".cursor")) == 0 { tab.press("up") }
  offset = to - position_of(tab, ".cursor")
  for (distance, back, forward) in [(offset.y, "up", "down"), (offset.x, "left", "right")] {
    strides = (distance.abs() / 10.0).round().to_int() else panic("the cursor is nowhere")
    key = if distance < 0.0 { back } else { forward }
    for _ in 0..strides / 5 { tab.press("shift+{key}") }
    for _ in 0..strides % 5 { tab.press(key) }
  }
}

pub fn wait_until_built(tab: BrowserTab) {
  for _ in 0..90 {
    if tab.count(css(".bare")) > 0 { wait(2s) } else { return }
  }

  panic("there's still chalk after three minutes")
}

// Pauses once such an object floats by, with some seconds to spare, and then puts these lines on
// the wall.
pub fn pause_for(tab: BrowserTab, lines: List<KeptLine>, is_wanted: fn(Scrap) -> Bool) -> Seen {
  for _ in 0..40 {
    if afloat(tab, is_wanted).first_where(it => it.pose.at.x < 1000.0) is some(found) {
      tab.click("Pause")
      put_up(tab, lines)
      return see(tab, ".river .object[data-seed='{found.scrap.seed}']")
    }

    wait(25s)
  }

  panic("none floated by")
}

pub fn is_can_of_five(scrap: Scrap) -> Bool { scrap.kind == :can and scrap.steps() == 5 }

pub fn numbers_in(text: Str) -> List<F64> {
  var spaced = ""
  for c in text.bytes {
    if c == '-' { spaced.push(' ') }
    spaced.push(if c is '0'..='9' | '.' | '-' { c } else { ' ' })
  }

  spaced.words().list().map(word => word.to_float() else panic("that isn't a number"))
}

fn attribute(tab: BrowserTab, selector: Str, name: Str) -> Text {
  tab.attribute(css(selector), name) else panic("an attribute is missing")
}

// The part of the scene that's showing, as its left, top, width and height.
pub fn view_box(tab: BrowserTab) -> List<F64> { numbers_in(attribute(tab, ".stage", "viewBox")) }

pub fn position_of(tab: BrowserTab, selector: Str) -> Point {
  numbers = numbers_in(attribute(tab, selector, "transform"))
  Point(numbers[0], numbers[1])
}

pub fn pose_of(tab: BrowserTab, selector: Str) -> Pose {
  read_pose(attribute(tab, selector, "transform"))
}

// This also checks that the transform only moves, turns and flips.
pub fn read_pose(transform: Str) -> Pose {
  numbers = numbers_in(transform)
  expect transform.starts_with("translate(") and transform.contains(") rotate(")
  expect numbers.size == 3 or numbers[3..] == [1.0, -1.0]
  Pose { at: Point(numbers[0], numbers[1]), degrees: numbers[2], is_flipped: numbers.size > 3 }
}

// Each stretch of chalk that shows, as its two ends.
pub fn chalk_ends(tab: BrowserTab) -> List<(Point, Point)> {
  List.filled_by(tab.count(css(".bare")), i => {
    numbers = numbers_in(attribute(tab, ".bare:nth-child({i + 1}) .core", "d"))
    last = numbers.size - 2
    (Point(numbers[0], numbers[1]), Point(numbers[last], numbers[last + 1]))
  })
}

pub fn is_at(point: Point, x: F64, y: F64) -> Bool { point.distance_to(Point(x, y)) < 1.0 }

pub data Seen { id: Int, scrap: Scrap, pose: Pose }

pub fn Seen.spine(self) -> List<Point> { @scrap.spine.map(point => @pose.place(point)) }

pub fn Seen.grip(self) -> Point { @pose.place(@scrap.grip()) }

// A bolt's head and a wrench's jaw are at the start of the spine.
pub fn head(piece: Seen) -> Point { piece.spine()[0] }
pub fn tail(piece: Seen) -> Point { piece.spine()[piece.scrap.steps()] }

pub fn has_swapped_ends(after: Seen, before: Seen) -> Bool {
  after.scrap == before.scrap
    and head(after).distance_to(tail(before)) < 0.1
    and tail(after).distance_to(head(before)) < 0.1
}

// On a line that isn't just its own shape, an end is only within 4 units of its weld, either way.
pub fn is_turned_now(tab: BrowserTab, before: Seen) -> Bool {
  now = see(tab, ".sculpture .object[data-id='{before.id}']")
  head(now).distance_to(tail(before)) <= 8.0 and tail(now).distance_to(head(before)) <= 8.0
}

pub fn straight_wrench_in(tab: BrowserTab) -> Seen {
  welded(tab).first_where(
    it => it.scrap.kind == :wrench and it.scrap.spine.all(point => point.y.abs() < 1.0)
  ) else panic("no wrench is straight")
}

pub fn see(tab: BrowserTab, selector: Str) -> Seen {
  id = attribute(tab, selector, "data-id").to_int() else panic("an object has no id")
  seed = attribute(tab, selector, "data-seed").to_int() else panic("an object has no seed")
  Seen { id, scrap: Scrap(seed), pose: pose_of(tab, selector) }
}

pub fn pose_now(tab: BrowserTab, object: Seen) -> Pose {
  pose_of(tab, ".object[data-id='{object.id}']")
}

// The steps of a sample line that a straight object covers, in the pose that a ghost shows.
pub fn ghost_span(tab: BrowserTab, within: Str, object: Seen) -> (F64, F64) {
  ends = Seen { ..object, pose: pose_of(tab, "{within} .ghost") }.spine().map(it => it.x).sorted()
  (((ends[0] - 100.0) / 8.0).round(), ((ends[ends.size - 1] - 100.0) / 8.0).round())
}

pub fn welded(tab: BrowserTab) -> List<Seen> {
  count = tab.count(css(".sculpture .object"))
  List.filled_by(count, i => see(tab, ".sculpture .object:nth-child({i + 1})"))
}

pub fn seeds(tab: BrowserTab) -> List<Int> { welded(tab).map(piece => piece.scrap.seed) }

pub fn marked_seeds(tab: BrowserTab) -> List<Int> {
  welded(tab).filter(it => tab.count(css(".mark[data-id='{it.id}']")) > 0).map(it => it.scrap.seed)
}

// The objects in the river that are wanted, and are well inside the picture.
pub fn afloat(tab: BrowserTab, is_wanted: fn(Scrap) -> Bool) -> List<Seen> {
  view = view_box(tab)
  var found = List<Seen>()
  for i in 1..=tab.count(css(".river > g")) {
    selector = ".river > g:nth-of-type({i})"
    seed = tab.attribute(css(selector), "data-seed")?.to_int() else panic("an object has no seed")
    if is_wanted(Scrap(seed)) { found.push(see(tab, selector)) }
  }

  found.filter(it => view[0] + 30.0 < it.pose.at.x < view[0] + view[2] - 30.0)
}

// How many times an object is drawn in the river, on the crane and in the sculpture.
pub fn places_of(tab: BrowserTab, id: Int) -> List<Int> {
  ["river", "crane", "sculpture"].map(place => tab.count(css(".{place} .object[data-id='{id}']")))
}

pub fn ids(pieces: [Seen]) -> List<Int> { pieces.map(piece => piece.id) }

pub fn welds(tab: BrowserTab) -> List<Point> {
  count = tab.count(css(".welds > g"))
  List.filled_by(count, i => position_of(tab, ".welds > g:nth-child({i + 1})"))
}

// Where the ripples, an object and the magnet are. These change only while the river runs.
pub fn moving_parts(tab: BrowserTab) -> List<Text?> {
  [".ripples:first-child", ".river .object:last-child", ".magnet"].map(
    part => tab.attribute(css(part), "transform")
  )
}

pub fn status(tab: BrowserTab) -> Text { tab.texts(css(".activity"))[0] }

pub fn tally(tab: BrowserTab) -> Text { tab.texts(css(".tally"))[0] }
