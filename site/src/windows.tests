import test_tabs { BrowserTab, becomes_true, css, role, wait }
import ./driver {
  chalk_ends, draw, is_at, moving_parts, open_page, open_saved, open_window, saved_sculpture, stage,
  status, store, wait_until_built, welded,
}
import ./rules/keepsake { Keepsake, KeptLine }
import ./rules/samples { can, three_plugs, two_cans, welded_row }

with test_tabs

const elsewhere = "The crane is working in another window."
const pause = role(:button, "Pause")

fn count_pieces(tab: BrowserTab) -> Int { tab.count(css(".sculpture .object")) }

// The first has been building a cat for three seconds, and has just been paused.
fn two_windows_on_a_cat() -> (BrowserTab, BrowserTab) {
  (first, second) = (open_window(), open_window())
  first.click("Animals")
  first.click("Cat")
  wait(3s)
  first.click(pause)
  (first, second)
}

test "Pause stops the sculpture in both windows" {
  (first, second) = two_windows_on_a_cat()
  at_pause = count_pieces(first)
  wait(20s)
  expect at_pause > 0 and [first, second].map(count_pieces) == [at_pause, at_pause]
  expect [first, second].map(status) == ["The river and the crane are paused.", elsewhere]
}

fn read_all(tab: BrowserTab, objects: Str, name: Str) -> List<Text?> {
  List.filled_by(
    tab.count(css(objects)),
    i => tab.attribute(css("{objects}:nth-child({i + 1})"), name),
  )
}

fn sculpture_in(tab: BrowserTab) -> List<Text?> { read_all(tab, ".sculpture .object", "data-seed") }

fn says_paused(tab: BrowserTab) -> Bool {
  status(tab).contains("paused") or tab.attribute(pause, "aria-pressed") == "true"
}

// Lets some time pass, in which just this window may work, and only if it isn't paused.
fn expect_crane_in(tabs: [BrowserTab], working: Int) {
  before = tabs.map(tab => (moving_parts(tab), sculpture_in(tab), says_paused(tab)))
  wait(2s)
  for i, tab in tabs {
    (parts, pieces, was_paused) = before[i]
    expect (i, moving_parts(tab) != parts) == (i, i == working and not was_paused)
    expect (i, status(tab) == elsewhere) == (i, i != working)
    expect sculpture_in(tab) == sculpture_in(tabs[working])
    if was_paused { expect sculpture_in(tab) == pieces }
  }
}

type Use = open | bring_to_front | click | type_a_key | click_pause | type_pause

fn use(tab: BrowserTab, how: Use) {
  match how {
    :open => tab.reload()
    :bring_to_front => {
      tab.hide()
      tab.show()
    }
    :click => tab.click("Sponge")
    :type_a_key => tab.press("x")
    :click_pause => tab.click(pause)
    :type_pause => tab.press("p")
  }
}

test "only the window that was used last works, and none that says it's paused gains a piece" {
  set_time_limit(120s)
  (first, second) = two_windows_on_a_cat()
  tabs = [first, second, open_window()]
  expect_crane_in(tabs, 2)

  // It's tried in a window that has the crane, while another runs or is paused, and after a pause.
  tried = Use.all[each(0..Use.all.size)]
  for (window, how) in [(0, tried), (0, tried), (1, Use.type_pause), (0, tried), (1, tried)] {
    use(tabs[window], how)
    expect_crane_in(tabs, window)
  }
}

test "a line in the second window brings the crane over, and nothing is lost" {
  set_time_limit(120s)
  (first, second) = two_windows_on_a_cat()
  at_pause = sculpture_in(first)
  draw(second, [(100.0, 150.0), (260.0, 150.0)])
  expect [first, second].all(tab => chalk_ends(tab).any(((from, _)) => is_at(from, 100.0, 150.0)))
  expect first.is_disabled("Undo line") and not second.is_disabled("Undo line")

  wait(4s)
  (pieces, chalk) = (sculpture_in(second), chalk_ends(second))
  expect status(first) == elsewhere and sculpture_in(first) == pieces
  expect pieces.size > at_pause.size and at_pause.all(seed => pieces.has(seed))
  first.reload()
  expect sculpture_in(first) == pieces and chalk_ends(first) == chalk
}

test "the key that brings the crane over also rejects its piece, and Undo is kept" {
  (first, second) = two_windows_on_a_cat()
  before = sculpture_in(second)
  second.press_in(css(".sculpture .object:first-child"), "enter")
  expect [first, second].all(tab => sculpture_in(tab) == before[1..])
  expect status(first) == elsewhere and not first.is_disabled("Undo line")
}

test "typing in a dialog brings the crane over" {
  (first, second) = two_windows_on_a_cat()
  second.click("Unveil")
  first.press("x")
  second.type(css("dialog input"), "Tom")
  expect status(first) == elsewhere
  first.click("Unveil")
  expect first.value(css("dialog input")) == "Tom"
}

test "a load is never welded once the crane has moved, even if it comes straight back" {
  set_time_limit(120s)
  (first, second) = two_windows_on_a_cat()
  first.click(pause)
  expect becomes_true(5s, () => first.count(css(".crane .object")) == 1)
  load = first.attribute(css(".crane .object"), "data-seed")
  second.press("x")
  expect first.count(css(".crane .object")) == 0

  first.press("x")
  expect status(first).starts_with("Fishing out")
  before = count_pieces(first)
  wait(5s)
  expect count_pieces(first) > before and not sculpture_in(first).has(load)
}

test "a drag that another window's opening interrupts still leaves its line in both" {
  set_time_limit(120s)
  first = open_page()
  first.point_at(stage, 300.0, 300.0)
  first.pointer_down()
  first.point_at(stage, 500.0, 300.0)
  second = open_window()
  first.pointer_up()
  expect chalk_ends(second).size == 1 and status(second) == elsewhere
}

test "a window that missed a save doesn't write over it when the crane comes back" {
  (first, second) = two_windows_on_a_cat()
  second.store(:local, "sculpture", `{"lines":[],"title":"","used":[]}`, is_heard: false)
  second.press("x")
  wait(2s)
  expect [first, second].map(count_pieces) == [0, 0]
}

test "the crane works in a browser that can save nothing" {
  tab = test_tabs.open_blank_tab()
  tab.set_storage_full(true)
  tab.visit("/")
  tab.set_frame_rate(5)
  expect_crane_in([tab], 0)
}

test "when the crane's window closes, one that's showing takes over" {
  set_time_limit(120s)
  (first, second) = two_windows_on_a_cat()
  (third, hidden) = (open_window(), open_window())
  hidden.hide()
  first.press("x")
  first.close()
  expect status(hidden) == elsewhere
  hidden.close()
  expect_crane_in([second, third], if status(second) == elsewhere { 1 } else { 0 })
}

test "closing another window leaves the crane where it is, and still paused" {
  (first, second) = two_windows_on_a_cat()
  second.close()
  expect says_paused(first)
  expect_crane_in([first], 0)
}

test "two windows show the same opening fish, which is still nobody's work" {
  (first, second) = (open_window(), open_window())
  before = count_pieces(second)
  expect_crane_in([first, second], 1)
  expect count_pieces(first) > before and first.is_visible("Draw anywhere")

  first.press("x")
  expect_crane_in([first, second], 0)
  expect first.stored(:local, "sculpture") is none
}

test "a weld that the old crane made before it heard of the move is refused, but not a rejection" {
  var line = welded_row(two_cans)
  late_piece = line.pieces.pop() else panic("the row is empty")
  second = open_saved([line])
  first = open_window()
  second.press("p")

  is_weld = each(true, false)
  line.pieces = if is_weld { line.pieces + [late_piece] } else { [] }
  store(second, Keepsake { lines: [line] })
  wait(1s)
  expect says_paused(second) and [first, second].all(tab => count_pieces(tab) == Int(is_weld))
}

test "a pick that the old crane welded before it heard of the move is refused too" {
  var line = welded_row(three_plugs)
  second = open_saved([line])
  first = open_window()
  second.press("p")
  before = sculpture_in(second)

  line.pieces[1].seed = can
  store(second, Keepsake { lines: [line] })
  wait(1s)
  expect says_paused(second) and [first, second].all(tab => sculpture_in(tab) == before)
}

test "two windows that both think they have the crane don't trade saves for ever" {
  set_time_limit(120s)
  (first, second) = (open_window(), open_window())
  if each(false, true) {
    second.press_in(css(".sculpture .object:first-child"), "enter")
  }

  // The second isn't told of this move, since it can't be saved.
  first.set_storage_full(true)
  first.press("x")
  first.set_storage_full(false)
  wait(5s)

  first.press("x")
  wait(2s)
  expect_crane_in([first, second], 0)
}

test "only the crane's window numbers a plan" {
  (first, second) = two_windows_on_a_cat()
  first.click("Loose")
  expect [first, second].map(tab => tab.count(css(".job"))) == [5, 0]
}

test "two tabs work on one sculpture, and neither loses the other's lines" {
  set_time_limit(120s)
  (first, second) = (open_page(), open_window())
  draw(first, [(200.0, 150.0), (400.0, 150.0)])
  wait(1s)
  draw(second, [(600.0, 350.0), (760.0, 350.0)])
  wait_until_built(second)
  wait(2s)
  expect first.is_disabled("Undo line")

  second.close()
  first.reload()
  expect welded(first).sum(piece => piece.scrap.steps()) == 25 + 20
}

test "a line can still be undone after another tab's crane has welded to it" {
  set_time_limit(120s)
  (first, second) = (open_page(), open_window())
  draw(first, [(200.0, 150.0), (800.0, 150.0)])
  second.click("Chalk")
  wait(4s)
  expect not welded(first).is_empty() and not first.is_disabled("Undo line")
  first.click("Undo line")
  expect welded(first).is_empty() and chalk_ends(first).is_empty()
}

type Change = title | rejection | new_line | lost_line | moved_line

test "another tab's save ends Undo just when it has changed the chalk" {
  tab = open_page()
  for change in Change.all {
    tab.click("Animals")
    tab.click("Heron")
    if tab.is_visible("Scrap it") { tab.click("Scrap it") }
    wait(3s)

    var saved = saved_sculpture(tab)
    match change {
      :title => saved.title = "Stork"
      :rejection => for edit line in saved.lines { line.pieces = [] }
      :new_line => saved.lines.push(KeptLine { points: [(90.0, 90.0), (98.0, 90.0)], pieces: [] })
      :lost_line => _ = saved.lines.pop()
      :moved_line => saved.lines[0].points[0].1 += 1.0
    }

    store(tab, saved)
    expect tab.is_disabled("Undo line") == (change is not :title | :rejection)
  }
}
