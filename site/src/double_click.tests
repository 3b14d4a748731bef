import test_tabs { BoundingBox, BrowserTab, css, wait }
import ./driver {
  chalk_ends, click, draw, open_page, open_paused, open_phone, put_up, saved_lines, seeds, stage,
  view_box, welded,
}
import ./rules/geometry { Point }
import ./rules/keepsake { KeptLine, KeptPiece }
import ./rules/samples { can, finished, last_plug, middle_plug, three_plugs, welded_row }

with test_tabs

fn middle(box: BoundingBox) -> Point { Point(box.x + box.width / 2.0, box.y + box.height / 2.0) }

// Where a pixel of the window is in the scene.
fn in_scene(tab: BrowserTab, pixel: Point) -> Point {
  view = view_box(tab)
  box = tab.bounding_box(stage)
  Point(view[0], view[1]) + (pixel - Point(box.x, box.y)) * (view[2] / box.width)
}

fn double_click(tab: BrowserTab, target: Str) {
  tab.hover(target)
  click(tab)
  wait(120ms)
  click(tab)
}

test "a double click on Keep it leaves the whole snail, and a click a second later works" {
  set_time_limit(120s)
  tab = open_page()
  tab.resize(1400, 900)
  put_up(tab, finished(:snail))
  tab.reload()
  (before, saved) = (welded(tab), tab.stored(:local, "sculpture"))
  tool = each("Chalk", "Sponge")
  tab.click(tool)
  tab.click("Clear wall")
  behind = in_scene(tab, middle(tab.bounding_box("Keep it")))
  hidden = before.min_by(it => behind.distance_to_path(it.spine())) else panic("there's no snail")
  expect behind.distance_to_path(hidden.spine()) < 16.0

  double_click(tab, "Keep it")
  expect welded(tab) == before and tab.stored(:local, "sculpture") == saved
  expect chalk_ends(tab).is_empty() and tab.has_text(css(".tally"), "· 100%")
  if tool == "Chalk" {
    wait(1s)
    click(tab)
    expect welded(tab) == before.filter(it => it != hidden)
  }
}

test "a double click on Heron or on Got it leaves no dot, and chooses no object" {
  tab = open_page()
  tab.click("Pause")
  tab.click("Animals")
  double_click(tab, "Heron")
  expect chalk_ends(tab).size == 6

  wait(1s)
  tab.click("Help")
  double_click(tab, "Got it")
  expect tab.count(css("dialog, .chosen")) == 0 and chalk_ends(tab).size == 6
}

fn within_top_layer(tab: BrowserTab, pixel: Point) -> (Text, Point) {
  top = css(if tab.count(css("dialog")) > 0 { "dialog" } else { "html" })
  box = tab.bounding_box(top)
  (top, pixel - Point(box.x, box.y))
}

fn click_pixel(tab: BrowserTab, pixel: Point, is_double: Bool) {
  (top, at) = within_top_layer(tab, pixel)
  tab.point_at(top, at.x, at.y)
  if is_double { tab.double_click(top) } else { click(tab) }
}

fn tap_pixel(tab: BrowserTab, pixel: Point, is_double: Bool) {
  for i in 0..=Int(is_double) {
    (top, at) = within_top_layer(tab, pixel)
    tab.finger_down(top, at.x + 9.0 * F64(i), at.y)
    tab.finger_up()
    wait(120ms)
  }
}

// A can with its middle at this point, or just the chalk for one.
fn line_around(at: Point, is_welded: Bool) -> KeptLine {
  KeptLine {
    points: List.filled_by(6, i => (at.x + F64(i * 8 - 20), at.y)),
    pieces: if is_welded { [KeptPiece { seed: can, from: 0 }] } else { [] },
  }
}

const popups = css("dialog, [role=menu]")

// Everything that a click could change.
fn outcome(tab: BrowserTab, earlier_downloads: Int) -> (List<KeptLine>, List<Text>, List<Int>) {
  (
    saved_lines(tab),
    tab.texts(css("[aria-pressed=true], .snag")),
    [tab.count(popups), tab.count(css(".chosen")), tab.downloads().size - earlier_downloads],
  )
}

// The focus scrolls the last button into sight.
fn open_popup(tab: BrowserTab, opener: Str) {
  tab.click(opener)
  tab.focus(css("dialog button:last-of-type, [role=menuitem]:last-of-type"))
}

test "a double click in or around any popup does just what one click does, with any tool" {
  set_time_limit(120s)
  is_phone = each(false, true)

  // Chalk leaves its mark anywhere. An animal is asked about only if there's metal to lose.
  (opener, tool, is_welded) = each(
    ("Clear wall", "c", true),
    ("Clear wall", "s", true),
    ("Clear wall", "t", true),
    ("Animals", "c", true),
    ("Animals", "c", false),
    ("Help", "c", true),
    ("Unveil", "c", true),
  )
  tab = if is_phone { open_phone() } else { open_page() }
  tab.click("Pause")
  put_up(tab, [line_around(Point(700.0, 300.0), true)])
  (button, scene) = (middle(tab.bounding_box(opener)), tab.bounding_box(stage))
  around = [middle(tab.bounding_box("Fussy")), Point(scene.x + 4.0, middle(scene).y), button]
  open_popup(tab, opener)
  inside = tab.bounding_boxes(css("dialog button, [role=menuitem]")).map(middle)
  tab.press("escape")

  for pixel in inside + around {
    behind = in_scene(tab, pixel)
    is_on_wall = 380.0 < behind.x < 1020.0 and 84.0 < behind.y < 534.0
    line = line_around(if is_on_wall { behind } else { Point(700.0, 300.0) }, is_welded)
    outcomes = [false, true].map(is_double => {
      put_up(tab, [line])
      tab.press(tool)
      if pixel != button { open_popup(tab, opener) }
      downloads = tab.downloads().size
      wait(600ms)

      if is_phone { tap_pixel(tab, pixel, is_double) } else { click_pixel(tab, pixel, is_double) }
      wait(600ms)
      seen = outcome(tab, downloads)
      tab.press("escape")
      seen
    })

    expect (pixel, outcomes[1]) == (pixel, outcomes[0])
  }
}

test "an Enter that's held on a dialog's button doesn't go on to the piece behind it" {
  tab = open_page()
  put_up(tab, [line_around(Point(700.0, 300.0), true)])
  tab.press_in("Reject the can", "?")
  tab.focus("Got it")
  tab.key_down("enter")
  tab.key_repeat("enter")
  tab.key_up("enter")
  expect tab.count(popups) == 0 and welded(tab).size == 1
}

test "a quick tap well away from a menu counts, and so does each quick click on Undo" {
  tab = open_page()
  tab.click("Pause")
  tab.click("Animals")
  tab.click("Heron")
  draw(tab, [(200.0, 400.0)])
  draw(tab, [(300.0, 400.0)])
  expect chalk_ends(tab).size == 8
  tab.double_click("Undo line")
  expect chalk_ends(tab).size == 6
}

test "a mouse's two quick clicks on the bare wall leave one dot if 6 apart, and two if 12" {
  tab = open_paused([])
  (x, dots) = each((906.0, 1), (912.0, 2))
  draw(tab, [(900.0, 400.0)])
  wait(200ms)
  draw(tab, [(x, 400.0)])
  expect chalk_ends(tab).size == dots
}

test "a click off the scene doesn't end a tap's half second, or make it longer" {
  tab = open_paused([welded_row(three_plugs)])
  (gap, dots) = each((100ms, 0), (300ms, 1))
  draw(tab, [(120.0, 200.0)])
  wait(300ms)
  tab.click("Fair")
  wait(gap)
  draw(tab, [(120.0, 200.0)])
  expect seeds(tab) == [middle_plug, last_plug] and saved_lines(tab).size == 1 + dots
}
