import test_tabs { BrowserTab, wait }
import ../driver { chalk_ends, put_up, stage, welded }
import ../rules/geometry { Point }
import ../rules/keepsake { KeptLine }
import ../rules/samples { can, starting_at, welded_row }
import ./picks { open_phone }

with test_tabs

fn tap(tab: BrowserTab, at: Point) {
  tab.finger_down(stage, at.x, at.y)
  tab.finger_up()
}

fn tap_twice(tab: BrowserTab, first: Point, second: Point) {
  tap(tab, first)
  wait(200ms)
  tap(tab, second)
}

fn seeds(tab: BrowserTab) -> List<Int> { welded(tab).map(piece => piece.scrap.seed) }

// The wrench runs from 500 to its weld with the can at 596. The last piece's middle is at 752.
const wrench_and_others: List<Int> = [51, can, 11, 13, 57]

fn wrench_row() -> KeptLine { starting_at(welded_row(wrench_and_others), 500.0, 300.0) }

fn open_phone_with(lines: List<KeptLine>) -> BrowserTab {
  tab = open_phone()
  tab.tap("Pause")
  put_up(tab, lines)
  tab
}

test "two quick taps on a long wrench reject just that, and leave no dot" {
  tab = open_phone_with([wrench_row()])
  (first, second) = each((558.0, 576.0), (539.0, 557.0))
  tap_twice(tab, Point(first, 300.0), Point(second, 300.0))
  expect seeds(tab) == wrench_and_others[1..] and chalk_ends(tab).size == 1
}

test "quick taps on different pieces, or on separate places of the bare wall, each count" {
  tab = open_phone_with([wrench_row()])
  tap_twice(tab, Point(548.0, 300.0), Point(752.0, 300.0))
  expect seeds(tab) == [can, 11, 13] and chalk_ends(tab).size == 2
  wait(1s)
  tap_twice(tab, Point(600.0, 450.0), Point(680.0, 450.0))
  expect chalk_ends(tab).size == 4
}
