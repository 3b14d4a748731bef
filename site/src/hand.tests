import json
import test_tabs { BrowserTab, css, wait }
import ./driver {
  chalk_ends, draw, is_at, open_page, open_paused, position_of, put_up, saved_lines, seeds, stage,
  tally, welded,
}
import ./rules/samples { starting_at, three_plugs, two_cans, welded_row }

with test_tabs

// Leaves just two cans on the wall, from 500 to 532 and from there to 564.
fn weld_two_cans(tab: BrowserTab, y: F64) {
  put_up(tab, [starting_at(welded_row(two_cans), 500.0, y)])
  wait(400ms)
}

test "a click takes just what's lit up, wherever it is and however the hand slips" {
  set_time_limit(120s)
  tab = open_page()
  tab.click("Pause")
  tab.click(each("Chalk", "Sponge"))
  y = each(86.0, 532.0)

  var outcomes = Set<List<Int>>()
  for (x, offset) in [
    (516.0, -30.0), (516.0, 30.0), (516.0, 12.0), (530.0, 0.0), (482.0, 0.0), (582.0, 0.0),
  ] {
    weld_two_cans(tab, y)
    tab.point_at(stage, x, y + offset)
    tab.pointer_down()
    tab.point_at(stage, x + 5.0, y + offset)
    spared = two_cans.filter(seed => tab.count(css(".doomed, .aimed[data-seed='{seed}']")) == 0)
    tab.pointer_up()
    expect seeds(tab) == spared
    outcomes.add(spared)
  }

  expect outcomes.size > 1
}

fn press_keys(tab: BrowserTab, keys: Str) {
  for key in keys.words() { tab.press(key) }
}

test "a line can be drawn and rubbed out with only a keyboard" {
  tab = open_page()
  tab.focus("Animals")
  press_keys(tab, "tab left space shift+right shift+down enter")
  expect chalk_ends(tab) == [(Point(690.0, 309.0), Point(740.0, 359.0))]
  press_keys(tab, "s enter")
  expect chalk_ends(tab).is_empty()
}

test "the cursor names the piece that it's on, and Enter does nothing while it's hidden" {
  tab = open_page()
  weld_two_cans(tab, 309.0)
  tab.focus(stage)
  press_keys(tab, "enter shift+left shift+left shift+left")
  expect tab.texts(css(".activity")) == ["Click to send this can back."]
  tab.point_at(stage, 900.0, 200.0)
  tab.press("enter")
  expect tab.count(css(".cursor")) == 0 and seeds(tab) == two_cans and chalk_ends(tab).is_empty()
}

test "a line that's begun with the keys outlasts a move of the focus, but not Escape" {
  tab = open_page()
  tab.focus(stage)
  press_keys(tab, "up space shift+up tab shift+tab")
  expect tab.count(css(".trail")) == 1
  tab.press("escape")
  expect tab.count(css(".trail")) == 0 and chalk_ends(tab).is_empty()
}

// Both of these measure from the middle of the wall, in fifties.
fn use_mouse(tab: BrowserTab, path: [(Int, Int)]) {
  draw(tab, path.map(((x, y)) => (F64(700 + x * 50), F64(309 + y * 50))))
}

fn use_keys(tab: BrowserTab, path: [(Int, Int)]) {
  tab.focus(stage)
  var at = (0, 0)
  for i, (x, y) in path {
    for (key, count) in [
      ("right", x - at.0),
      ("left", at.0 - x),
      ("down", y - at.1),
      ("up", at.1 - y),
    ] {
      for _ in 0..count { tab.press("shift+{key}") }
    }

    at = (x, y)
    tab.press(if i == path.size - 1 { "enter" } else { "space" })
  }
}

test "the keys do whatever the mouse does, with either tool" {
  set_time_limit(120s)
  tab = open_page()
  tab.click("Pause")
  tab.click(each("Chalk", "Sponge"))
  paths: List<List<(Int, Int)>> = [
    [(-3, 0)],
    [(2, 2)],
    [(-4, 0), (-2, 2)],
    [(1, 1), (2, -1), (-3, 0)],
  ]
  for path in paths {
    var outcomes = List<Text>()
    for has_mouse in [true, false] {
      weld_two_cans(tab, 309.0)
      if has_mouse { use_mouse(tab, path) } else { use_keys(tab, path) }
      points =
        saved_lines(tab).flat_map(line => line.points.map(((x, y)) => (x.round(), y.round())))
      outcomes.push(json.encode((seeds(tab), points)))
    }

    expect outcomes[1] == outcomes[0]
  }
}

test "a tap or a drag in the sky leaves no chalk, and nothing to undo" {
  tab = open_page()
  tab.reload()
  draw(tab, [(700.0, 30.0)])
  draw(tab, [(200.0, 30.0), (500.0, 40.0)])
  expect chalk_ends(tab).is_empty() and tab.is_disabled("Undo line")

  draw(tab, [(700.0, 30.0), (700.0, 300.0)])
  [(from, to)] = chalk_ends(tab) else panic("there should be one line")
  expect is_at(from, 700.0, 84.0) and is_at(to, 700.0, 300.0)
}

// Walks the path in small steps. The wall is painted right across the scene, from 62 down to 544.
fn walks_on_wall(path: [(F64, F64)]) -> Bool {
  points = path.map(((x, y)) => Point(x, y))
  for i, point in points {
    for n in 0..=1000 {
      at = points[max(i - 1, 0)].toward(point, F64(n) / 1000.0)
      if 0.0 <= at.x <= 1400.0 and 62.0 <= at.y <= 544.0 { return true }
    }
  }

  false
}

test "a press shows and leaves chalk just when it has touched the painted wall" {
  set_time_limit(120s)
  tab = open_page()
  tab.reload()
  tab.click("Pause")
  start = each((700.0, 30.0), (20.0, 57.0), (700.0, 67.0), (700.0, 539.0), (1380.0, 549.0))
  onward: List<List<(F64, F64)>> = [
    [],
    [(1200.0, 20.0)],
    [(200.0, 700.0)],
    [(-20.0, 62.0)],
    [(-20.0, 300.0)],
    [(1420.0, 540.0)],
    [(-20.0, 20.0), (-20.0, 600.0), (300.0, 600.0)],
  ]
  for rest in onward {
    path = [start] + rest
    for i, (x, y) in path {
      tab.point_at(stage, x, y)
      if i == 0 { tab.pointer_down() }
    }

    has_touched = walks_on_wall(path)
    expect (path, tab.count(css(".trail"))) == (path, Int(has_touched and path.size > 1))
    tab.pointer_up()
    expect (path, chalk_ends(tab).size) == (path, Int(has_touched))
    if has_touched { tab.click("Undo line") }
    expect tab.is_disabled("Undo line")
  }
}

test "a wipe rubs out just the first line that it touches" {
  tab = open_paused([])
  for y in [200.0, 300.0] { draw(tab, [(300.0, y), (700.0, y)]) }
  tab.click("Sponge")
  (from, to, spared) = each((400.0, 120.0, 200.0), (120.0, 400.0, 300.0))
  draw(tab, [(500.0, from), (500.0, to)])
  [(left, right)] = chalk_ends(tab) else panic("there should be one line")
  expect is_at(left, 300.0, spared) and is_at(right, 700.0, spared)
}

test "a right click rejects nothing, rubs out nothing and leaves no dot" {
  tab = open_paused([welded_row(three_plugs)])
  expect welded(tab).map(plug => plug.scrap.steps()) == [7, 6, 7]
  tab.click(each("Chalk", "Sponge"))
  for at in [welded(tab)[1].grip(), Point(900.0, 400.0)] {
    wait(1s)
    tab.point_at(stage, at.x, at.y)
    tab.right_click(stage)
    expect tally(tab) == "3 pieces · 100%" and chalk_ends(tab).is_empty()
  }
}

test "an arrow moves the cursor by 10, by 50 with Shift, and not at all with Ctrl or Alt" {
  tab = open_paused([])
  tab.focus(stage)
  for (key, x) in [
    ("up", 700.0), ("ctrl+left", 700.0), ("alt+right", 700.0), ("left", 690.0),
    ("shift+left", 640.0),
  ] {
    tab.press(key)
    expect (key, position_of(tab, ".cursor")) == (key, Point(x, 299.0))
  }
}
