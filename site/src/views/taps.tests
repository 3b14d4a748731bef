import random { Rng }
import test_tabs { BrowserTab, css, wait }
import ../driver {
  chalk_ends, finger_tap, is_can_of_five, open_phone, pause_for, put_up, saved_lines, seeds, stage,
  welded,
}
import ../rules/geometry { Point }
import ../rules/keepsake { KeptLine }
import ../rules/samples {
  bolt, can, finished, first_plug, last_plug, middle_plug, other_short_can, other_straight_wrench,
  short_can, starting_at, straight_wrench, welded_row,
}
import ../rules/scrap { Scrap }

with test_tabs

fn tap_twice(tab: BrowserTab, first: Point, second: Point) {
  finger_tap(tab, first)
  wait(200ms)
  finger_tap(tab, second)
}

// The wrench runs from 500 to its weld with the can at 596. The last piece's middle is at 752.
const wrench_and_others: List<Int> = [straight_wrench, can, short_can, first_plug, last_plug]

fn wrench_row() -> KeptLine { starting_at(welded_row(wrench_and_others), 500.0, 300.0) }

fn open_phone_with(lines: List<KeptLine>) -> BrowserTab {
  tab = open_phone()
  tab.tap("Pause")
  put_up(tab, lines)
  tab
}

test "two quick taps on a long wrench reject just that, and leave no dot" {
  tab = open_phone_with([wrench_row()])
  (first, second) = each((558.0, 576.0), (539.0, 557.0))
  tap_twice(tab, Point(first, 300.0), Point(second, 300.0))
  expect seeds(tab) == wrench_and_others[1..] and chalk_ends(tab).size == 1
}

test "quick taps on different pieces, or on separate places of the bare wall, each count" {
  tab = open_phone_with([wrench_row()])
  tap_twice(tab, Point(548.0, 300.0), Point(752.0, 300.0))
  expect seeds(tab) == [can, short_can, first_plug] and chalk_ends(tab).size == 2
  wait(1s)
  tap_twice(tab, Point(600.0, 450.0), Point(680.0, 450.0))
  expect chalk_ends(tab).size == 4
}

// A level piece or line.
data Span { left: F64, right: F64, y: F64 }

fn span_of(line: KeptLine) -> Span {
  Span { left: line.points[0].0, right: line.points[line.points.size - 1].0, y: line.points[0].1 }
}

fn pieces_or_whole(line: KeptLine) -> List<Span> {
  whole = span_of(line)
  if line.pieces.is_empty() { return [whole] }
  line.pieces.map(piece => {
    left = whole.left + F64(piece.from * 8)
    Span { ..whole, left, right: left + F64(Scrap(piece.seed).steps() * 8) }
  })
}

fn somewhere_on(span: Span, edit rng: Rng) -> Point {
  x = span.left + 1.0 + (span.right - span.left - 2.0) * rng.float()
  Point(x, span.y - 12.0 + 24.0 * rng.float())
}

fn outcome(tab: BrowserTab) -> (List<KeptLine>, List<Int>) {
  (saved_lines(tab), [".chosen", ".pick", ".mark"].map(it => tab.count(css(it))))
}

test "a quick second tap does nothing on what the first hit, and as a slow one does on the rest" {
  set_time_limit(4m)

  // The first two lines are so near that a finger on one can reach the other.
  lines: List<KeptLine> = [
    wrench_row(),
    starting_at(
      welded_row([other_straight_wrench, middle_plug, bolt, other_short_can]),
      500.0,
      328.0,
    ),
    KeptLine { ..starting_at(wrench_row(), 500.0, 420.0), pieces: [] },
  ]
  tab = open_phone()
  object = pause_for(tab, lines, is_can_of_five)
  (tool, is_choosing) = each(("c", false), ("s", false), ("t", false), ("c", true))
  tab.press(tool)
  things = if tool == "s" or is_choosing {
    lines.map(span_of)
  } else {
    lines.flat_map(pieces_or_whole)
  }

  var rng = random.new(1)
  for i in 0..15 {
    thing = things[i % things.size]
    other = if i < 10 { thing } else { things[rng.below(things.size)] }
    (first, second) = (somewhere_on(thing, edit rng), somewhere_on(other, edit rng))
    is_one_tap = other == thing or first.distance_to(second) <= 14.0
    outcomes = [false, true].map(is_quick => {
      // The page hears of a save only if it's different, and so cancels the last round's pick.
      if is_choosing { put_up(tab, []) }
      put_up(tab, lines)
      if is_choosing { finger_tap(tab, object.pose.at) }
      expect tab.count(css(".chosen")) == Int(is_choosing)
      wait(600ms)
      finger_tap(tab, first)
      wait(if is_quick { 200ms } else { 600ms })
      if is_quick or not is_one_tap { finger_tap(tab, second) }
      wait(600ms)
      outcome(tab)
    })

    expect outcomes[0].0 != lines or is_choosing or (tool == "t" and thing.y == 420.0)
    expect (first, second, outcomes[1]) == (first, second, outcomes[0])
  }
}

test "a double tap turns a whisker once, even where turning it uncovers the cheek" {
  set_time_limit(120s)
  tab = open_phone_with(finished(:cat, tick: 0.25))
  lower_right_whisker = 10708603
  tab.press("t")
  before = welded(tab)
  tap_twice(tab, Point(718.85, 261.08), Point(770.0, 272.0))
  expect welded(tab).filter(it => not before.has(it)).map(it => it.scrap.seed)
    == [lower_right_whisker]
}

test "a double tap on an object chooses it, puts it down or casts it off, and no more" {
  set_time_limit(120s)
  tab = open_phone()
  object = pause_for(tab, [wrench_row()], is_can_of_five)
  (left, right) = (object.spine()[1], object.spine()[4])
  for chosen in [1, 0, 1] {
    tap_twice(tab, left, right)
    expect tab.count(css(".chosen")) == chosen
    wait(1s)
  }

  finger_tap(tab, Point(548.0, 300.0))
  expect tab.count(css(".moored")) == 1
  tap_twice(tab, left, right)
  expect tab.count(css(".moored, .chosen")) == 0
}

test "a double tap on the bare wall leaves one dot, even if it strays to within reach of a piece" {
  tab = open_phone_with([wrench_row()])
  tap_twice(tab, Point(548.0, 338.0), Point(548.0, each(320.0, 356.0)))
  expect seeds(tab) == wrench_and_others and chalk_ends(tab).size == 1
}

test "a second tap that begins within half a second does nothing, though it ends later" {
  tab = open_phone_with([wrench_row()])
  finger_tap(tab, Point(576.0, 300.0))
  wait(450ms)
  tab.finger_down(stage, 576.0, 300.0)
  wait(100ms)
  tab.finger_up()
  expect seeds(tab) == wrench_and_others[1..]
  finger_tap(tab, Point(576.0, 300.0))
  expect seeds(tab) == wrench_and_others[2..]
}

test "a double tap rubs out one line, even if the phone then zooms in and puts another under it" {
  tab = open_phone_with([welded_row([middle_plug, bolt, other_short_can]), wrench_row()])
  tab.press("s")
  finger_tap(tab, Point(200.0, 200.0))
  expect tab.attribute(stage, "viewBox") == "350 0 700 780"
  wait(200ms)
  finger_tap(tab, Point(510.0, 300.0))
  expect seeds(tab) == wrench_and_others
}
