import random { Rng }
import test_tabs { BoundingBox, BrowserTab, css, wait }
import ./driver {
  chalk_ends, click, click_on, drag_to, draw, finger_tap, ghost_span, has_swapped_ends, head, is_at,
  is_can_of_five, open_page, open_paused, open_phone, open_to_turn, open_with_row_and_can,
  open_with_sculpture, pause_for, point_along, point_at, pose_now, put_up, saved_lines, seeds,
  stage, status, tally, view_box, welded, welds,
}
import ./rules/geometry { Point }
import ./rules/keepsake { KeptLine, KeptPiece }
import ./rules/samples {
  bolt, can, finished, first_plug, last_plug, middle_plug, other_short_can, other_straight_wrench,
  short_can, starting_at, straight_wrench, three_plugs, welded_alone, welded_row,
}
import ./rules/scrap { Scrap }

with test_tabs

// These first tests are about a first half that lands off the scene.

fn middle(box: BoundingBox) -> Point { Point(box.x + box.width / 2.0, box.y + box.height / 2.0) }

// Where a pixel of the window is in the scene.
fn in_scene(tab: BrowserTab, pixel: Point) -> Point {
  view = view_box(tab)
  box = tab.bounding_box(stage)
  Point(view[0], view[1]) + (pixel - Point(box.x, box.y)) * (view[2] / box.width)
}

fn double_click(tab: BrowserTab, target: Str) {
  tab.hover(target)
  click(tab)
  wait(120ms)
  click(tab)
}

test "a double click on Keep it leaves the whole snail, and a click a second later works" {
  set_time_limit(120s)
  tab = open_page()
  tab.resize(1400, 900)
  put_up(tab, finished(:snail))
  tab.reload()
  (before, saved) = (welded(tab), tab.stored(:local, "sculpture"))
  tool = each("Chalk", "Sponge")
  tab.click(tool)
  tab.click("Clear wall")
  behind = in_scene(tab, middle(tab.bounding_box("Keep it")))
  hidden = before.min_by(it => behind.distance_to_path(it.spine())) else panic("there's no snail")
  expect behind.distance_to_path(hidden.spine()) < 16.0

  double_click(tab, "Keep it")
  expect welded(tab) == before and tab.stored(:local, "sculpture") == saved
  expect chalk_ends(tab).is_empty() and tab.has_text(css(".tally"), "· 100%")
  if tool == "Chalk" {
    wait(1s)
    click(tab)
    expect welded(tab) == before.filter(it => it != hidden)
  }
}

test "a double click on Heron or on Got it leaves no dot, and chooses no object" {
  tab = open_page()
  tab.click("Pause")
  tab.click("Animals")
  double_click(tab, "Heron")
  expect chalk_ends(tab).size == 6

  wait(1s)
  tab.click("Help")
  double_click(tab, "Got it")
  expect tab.count(css("dialog, .chosen")) == 0 and chalk_ends(tab).size == 6
}

fn within_top_layer(tab: BrowserTab, pixel: Point) -> (Text, Point) {
  top = css(if tab.count(css("dialog")) > 0 { "dialog" } else { "html" })
  box = tab.bounding_box(top)
  (top, pixel - Point(box.x, box.y))
}

fn click_pixel(tab: BrowserTab, pixel: Point, is_double: Bool) {
  (top, at) = within_top_layer(tab, pixel)
  tab.point_at(top, at.x, at.y)
  if is_double { tab.double_click(top) } else { click(tab) }
}

fn tap_pixel(tab: BrowserTab, pixel: Point, is_double: Bool) {
  for i in 0..=Int(is_double) {
    (top, at) = within_top_layer(tab, pixel)
    tab.finger_down(top, at.x + 9.0 * F64(i), at.y)
    tab.finger_up()
    wait(120ms)
  }
}

// A can with its middle at this point, or just the chalk for one.
fn line_around(at: Point, is_welded: Bool) -> KeptLine {
  KeptLine {
    points: List.filled_by(6, i => (at.x + F64(i * 8 - 20), at.y)),
    pieces: if is_welded { [KeptPiece { seed: can, from: 0 }] } else { [] },
  }
}

const popups = css("dialog, [role=menu]")

// Everything that a click could change.
fn outcome(tab: BrowserTab, earlier_downloads: Int) -> (List<KeptLine>, List<Text>, List<Int>) {
  (
    saved_lines(tab),
    tab.texts(css("[aria-pressed=true], .snag")),
    [tab.count(popups), tab.count(css(".chosen")), tab.downloads().size - earlier_downloads],
  )
}

// The focus scrolls the last button into sight.
fn open_popup(tab: BrowserTab, opener: Str) {
  tab.click(opener)
  tab.focus(css("dialog button:last-of-type, [role=menuitem]:last-of-type"))
}

test "a double click in or around any popup does just what one click does, with any tool" {
  set_time_limit(120s)
  is_phone = each(false, true)

  // Chalk leaves its mark anywhere. An animal is asked about only if there's metal to lose.
  (opener, tool, is_welded) = each(
    ("Clear wall", "c", true),
    ("Clear wall", "s", true),
    ("Clear wall", "t", true),
    ("Animals", "c", true),
    ("Animals", "c", false),
    ("Help", "c", true),
    ("Unveil", "c", true),
  )
  tab = if is_phone { open_phone() } else { open_page() }
  tab.click("Pause")
  put_up(tab, [line_around(Point(700.0, 300.0), true)])
  (button, scene) = (middle(tab.bounding_box(opener)), tab.bounding_box(stage))
  around = [middle(tab.bounding_box("Fussy")), Point(scene.x + 4.0, middle(scene).y), button]
  open_popup(tab, opener)
  inside = tab.bounding_boxes(css("dialog button, [role=menuitem]")).map(middle)
  tab.press("escape")

  for pixel in inside + around {
    behind = in_scene(tab, pixel)
    is_on_wall = 380.0 < behind.x < 1020.0 and 84.0 < behind.y < 534.0
    line = line_around(if is_on_wall { behind } else { Point(700.0, 300.0) }, is_welded)
    outcomes = [false, true].map(is_double => {
      put_up(tab, [line])
      tab.press(tool)
      if pixel != button { open_popup(tab, opener) }
      downloads = tab.downloads().size
      wait(600ms)

      if is_phone { tap_pixel(tab, pixel, is_double) } else { click_pixel(tab, pixel, is_double) }
      wait(600ms)
      seen = outcome(tab, downloads)
      tab.press("escape")
      seen
    })

    expect (pixel, outcomes[1]) == (pixel, outcomes[0])
  }
}

test "an Enter that's held on a dialog's button doesn't go on to the piece behind it" {
  tab = open_page()
  put_up(tab, [line_around(Point(700.0, 300.0), true)])
  tab.press_in("Reject the can", "?")
  tab.focus("Got it")
  tab.key_down("enter")
  tab.key_repeat("enter")
  tab.key_up("enter")
  expect tab.count(popups) == 0 and welded(tab).size == 1
}

test "a quick tap well away from a menu counts, and so does each quick click on Undo" {
  tab = open_page()
  tab.click("Pause")
  tab.click("Animals")
  tab.click("Heron")
  draw(tab, [(200.0, 400.0)])
  draw(tab, [(300.0, 400.0)])
  expect chalk_ends(tab).size == 8
  tab.double_click("Undo line")
  expect chalk_ends(tab).size == 6
}

test "a click off the scene doesn't end a tap's half second, or make it longer" {
  tab = open_paused([welded_row(three_plugs)])
  (gap, dots) = each((100ms, 0), (300ms, 1))
  draw(tab, [(120.0, 200.0)])
  wait(300ms)
  tab.click("Fair")
  wait(gap)
  draw(tab, [(120.0, 200.0)])
  expect seeds(tab) == [middle_plug, last_plug] and saved_lines(tab).size == 1 + dots
}

// The rest are about two taps on the scene.

test "a double click rejects one piece, and leaves no dot" {
  tab = open_with_sculpture()
  before = welded(tab)
  point_at(tab, before[1])
  tab.double_click(stage)
  expect welded(tab).size == before.size - 1 and chalk_ends(tab).size == 1
}

test "a mouse's two quick clicks on the bare wall leave one dot if 6 apart, and two if 12" {
  tab = open_paused([])
  (x, dots) = each((906.0, 1), (912.0, 2))
  draw(tab, [(900.0, 400.0)])
  wait(200ms)
  draw(tab, [(x, 400.0)])
  expect chalk_ends(tab).size == dots
}

fn click_twice(tab: BrowserTab) {
  click(tab)
  click(tab)
}

test "a double click turns a bolt once, and changes nothing else" {
  tab = open_to_turn([welded_row([short_can, bolt, other_short_can])])
  (before, blobs, saved) = (welded(tab), welds(tab), tab.stored(:local, "sculpture"))
  point_at(tab, before[1])
  click_twice(tab)
  after = welded(tab)
  expect is_at(head(after[1]), 188.0, 200.0) and has_swapped_ends(after[1], before[1])
  expect [after[0], after[2]] == [before[0], before[2]] and welds(tab) == blobs
  expect tab.count(css(".spent")) == 0 and tally(tab) == "3 pieces · 100%"
  expect tab.is_disabled("Undo line")

  click_on(tab, after[1])
  expect welded(tab) == before and tab.stored(:local, "sculpture") == saved
}

test "a double click chooses an object, and another on a piece picks it and rejects nothing" {
  set_time_limit(120s)
  (tab, object) = open_with_row_and_can()
  tab.click("Pause")
  point_at(tab, object)
  click_twice(tab)
  wait(5s)
  expect pose_now(tab, object) == object.pose and status(tab) == "Choose a line for this can."

  point_along(tab, 7.5)
  expect ghost_span(tab, ".trial", object) == (7.0, 12.0)
  click_twice(tab)
  expect ghost_span(tab, ".pick", object) == (7.0, 12.0) and seeds(tab) == three_plugs
}

test "a double click on a moored object cancels its pick, and doesn't choose it again" {
  set_time_limit(120s)
  (tab, object) = open_with_row_and_can()
  drag_to(tab, object, 7.5)
  point_at(tab, object)
  click_twice(tab)
  expect tab.count(css(".pick, .moored, .chosen")) == 0 and pose_now(tab, object) == object.pose
  tab.click("Pause")
  wait(1s)
  expect pose_now(tab, object).at.x > object.pose.at.x + 20.0
  wait(5s)
  expect seeds(tab) == three_plugs
}

fn tap_twice(tab: BrowserTab, first: Point, second: Point) {
  finger_tap(tab, first)
  wait(200ms)
  finger_tap(tab, second)
}

// The wrench runs from 500 to its weld with the can at 596. The last piece's middle is at 752.
const wrench_and_others: List<Int> = [straight_wrench, can, short_can, first_plug, last_plug]

fn wrench_row() -> KeptLine { starting_at(welded_row(wrench_and_others), 500.0, 300.0) }

fn open_phone_with(lines: List<KeptLine>) -> BrowserTab {
  tab = open_phone()
  tab.tap("Pause")
  put_up(tab, lines)
  tab
}

test "two quick taps on a long wrench reject just that, and leave no dot" {
  tab = open_phone_with([wrench_row()])
  (first, second) = each((558.0, 576.0), (539.0, 557.0))
  tap_twice(tab, Point(first, 300.0), Point(second, 300.0))
  expect seeds(tab) == wrench_and_others[1..] and chalk_ends(tab).size == 1
}

test "quick taps on different pieces, or on separate places of the bare wall, each count" {
  tab = open_phone_with([wrench_row()])
  tap_twice(tab, Point(548.0, 300.0), Point(752.0, 300.0))
  expect seeds(tab) == [can, short_can, first_plug] and chalk_ends(tab).size == 2
  wait(1s)
  tap_twice(tab, Point(600.0, 450.0), Point(680.0, 450.0))
  expect chalk_ends(tab).size == 4
}

// A level piece or line.
data Span { left: F64, right: F64, y: F64 }

fn span_of(line: KeptLine) -> Span {
  Span { left: line.points[0].0, right: line.points[line.points.size - 1].0, y: line.points[0].1 }
}

fn pieces_or_whole(line: KeptLine) -> List<Span> {
  whole = span_of(line)
  if line.pieces.is_empty() { return [whole] }
  line.pieces.map(piece => {
    left = whole.left + F64(piece.from * 8)
    Span { ..whole, left, right: left + F64(Scrap(piece.seed).steps() * 8) }
  })
}

fn somewhere_on(span: Span, edit rng: Rng) -> Point {
  x = span.left + 1.0 + (span.right - span.left - 2.0) * rng.float()
  Point(x, span.y - 12.0 + 24.0 * rng.float())
}

fn wall_and_picks(tab: BrowserTab) -> (List<KeptLine>, List<Int>) {
  (saved_lines(tab), [".chosen", ".pick", ".mark"].map(it => tab.count(css(it))))
}

test "a quick second tap does nothing on what the first hit, and as a slow one does on the rest" {
  set_time_limit(4m)

  // The first two lines are so near that a finger on one can reach the other.
  lines: List<KeptLine> = [
    wrench_row(),
    starting_at(
      welded_row([other_straight_wrench, middle_plug, bolt, other_short_can]),
      500.0,
      328.0,
    ),
    KeptLine { ..starting_at(wrench_row(), 500.0, 420.0), pieces: [] },
  ]
  tab = open_phone()
  object = pause_for(tab, lines, is_can_of_five)
  (tool, is_choosing) = each(("c", false), ("s", false), ("t", false), ("c", true))
  tab.press(tool)
  things = if tool == "s" or is_choosing {
    lines.map(span_of)
  } else {
    lines.flat_map(pieces_or_whole)
  }

  var rng = random.new(1)
  for i in 0..15 {
    thing = things[i % things.size]
    other = if i < 10 { thing } else { things[rng.below(things.size)] }
    (first, second) = (somewhere_on(thing, edit rng), somewhere_on(other, edit rng))
    is_one_tap = other == thing or first.distance_to(second) <= 14.0
    outcomes = [false, true].map(is_quick => {
      // The page hears of a save only if it's different, and so cancels the last round's pick.
      if is_choosing { put_up(tab, []) }
      put_up(tab, lines)
      if is_choosing { finger_tap(tab, object.pose.at) }
      expect tab.count(css(".chosen")) == Int(is_choosing)
      wait(600ms)
      finger_tap(tab, first)
      wait(if is_quick { 200ms } else { 600ms })
      if is_quick or not is_one_tap { finger_tap(tab, second) }
      wait(600ms)
      wall_and_picks(tab)
    })

    expect outcomes[0].0 != lines or is_choosing or (tool == "t" and thing.y == 420.0)
    expect (first, second, outcomes[1]) == (first, second, outcomes[0])
  }
}

test "a double tap turns a spark plug once" {
  set_time_limit(120s)
  tab = open_phone()
  put_up(tab, [welded_alone(first_plug)])
  tab.tap("Turn")
  before = welded(tab)[0]
  for x in [690.0, each(690.0, 720.0)] {
    finger_tap(tab, Point(x, 300.0))
    wait(150ms)
  }

  expect has_swapped_ends(welded(tab)[0], before)
}

test "a double tap turns a whisker once, even where turning it uncovers the cheek" {
  set_time_limit(120s)
  tab = open_phone_with(finished(:cat, tick: 0.25))
  lower_right_whisker = 10708603
  tab.press("t")
  before = welded(tab)
  tap_twice(tab, Point(718.85, 261.08), Point(770.0, 272.0))
  expect welded(tab).filter(it => not before.has(it)).map(it => it.scrap.seed)
    == [lower_right_whisker]
}

test "a double tap on an object chooses it, puts it down or casts it off, and no more" {
  set_time_limit(120s)
  tab = open_phone()
  object = pause_for(tab, [wrench_row()], is_can_of_five)
  (left, right) = (object.spine()[1], object.spine()[4])
  for chosen in [1, 0, 1] {
    tap_twice(tab, left, right)
    expect tab.count(css(".chosen")) == chosen
    wait(1s)
  }

  finger_tap(tab, Point(548.0, 300.0))
  expect tab.count(css(".moored")) == 1
  tap_twice(tab, left, right)
  expect tab.count(css(".moored, .chosen")) == 0
}

test "a double tap on the bare wall leaves one dot, even if it strays to within reach of a piece" {
  tab = open_phone_with([wrench_row()])
  tap_twice(tab, Point(548.0, 338.0), Point(548.0, each(320.0, 356.0)))
  expect seeds(tab) == wrench_and_others and chalk_ends(tab).size == 1
}

test "a second tap that begins within half a second does nothing, though it ends later" {
  tab = open_phone_with([wrench_row()])
  finger_tap(tab, Point(576.0, 300.0))
  wait(450ms)
  tab.finger_down(stage, 576.0, 300.0)
  wait(100ms)
  tab.finger_up()
  expect seeds(tab) == wrench_and_others[1..]
  finger_tap(tab, Point(576.0, 300.0))
  expect seeds(tab) == wrench_and_others[2..]
}

test "a double tap rubs out one line, even if the phone then zooms in and puts another under it" {
  tab = open_phone_with([welded_row([middle_plug, bolt, other_short_can]), wrench_row()])
  tab.press("s")
  finger_tap(tab, Point(200.0, 200.0))
  expect tab.attribute(stage, "viewBox") == "350 0 700 780"
  wait(200ms)
  finger_tap(tab, Point(510.0, 300.0))
  expect seeds(tab) == wrench_and_others
}
