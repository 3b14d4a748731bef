import json
import test_tabs { BrowserTab, css, wait }
import ./driver {
  chalk_ends, draw, open_page, open_paused, put_up, saved_lines, seeds, stage, tally, welded,
}
import ./rules/samples { starting_at, three_plugs, two_cans, welded_row }

with test_tabs

// Leaves just two cans on the wall, from 500 to 532 and from there to 564.
fn weld_two_cans(tab: BrowserTab, y: F64) {
  put_up(tab, [starting_at(welded_row(two_cans), 500.0, y)])
  wait(400ms)
}

test "a click takes just what's lit up, wherever it is and however the hand slips" {
  set_time_limit(120s)
  tab = open_page()
  tab.click("Pause")
  tab.click(each("Chalk", "Sponge"))
  y = each(86.0, 532.0)

  var outcomes = Set<List<Int>>()
  for (x, offset) in [
    (516.0, -30.0), (516.0, 30.0), (516.0, 12.0), (530.0, 0.0), (482.0, 0.0), (582.0, 0.0),
  ] {
    weld_two_cans(tab, y)
    tab.point_at(stage, x, y + offset)
    tab.pointer_down()
    tab.point_at(stage, x + 5.0, y + offset)
    spared = two_cans.filter(seed => tab.count(css(".doomed, .aimed[data-seed='{seed}']")) == 0)
    tab.pointer_up()
    expect seeds(tab) == spared
    outcomes.add(spared)
  }

  expect outcomes.size > 1
}

// Both of these measure from the middle of the wall, in fifties.
fn use_mouse(tab: BrowserTab, path: [(Int, Int)]) {
  draw(tab, path.map(((x, y)) => (F64(700 + x * 50), F64(309 + y * 50))))
}

fn use_keys(tab: BrowserTab, path: [(Int, Int)]) {
  tab.focus(stage)
  var at = (0, 0)
  for i, (x, y) in path {
    for (key, count) in [
      ("right", x - at.0),
      ("left", at.0 - x),
      ("down", y - at.1),
      ("up", at.1 - y),
    ] {
      for _ in 0..count { tab.press("shift+{key}") }
    }

    at = (x, y)
    tab.press(if i == path.size - 1 { "enter" } else { "space" })
  }
}

test "the keys do whatever the mouse does, with Chalk or Sponge" {
  set_time_limit(120s)
  tab = open_page()
  tab.click("Pause")
  tab.click(each("Chalk", "Sponge"))
  paths: List<List<(Int, Int)>> = [
    [(-3, 0)],
    [(2, 2)],
    [(-4, 0), (-2, 2)],
    [(1, 1), (2, -1), (-3, 0)],
  ]
  for path in paths {
    var outcomes = List<Text>()
    for has_mouse in [true, false] {
      weld_two_cans(tab, 309.0)
      if has_mouse { use_mouse(tab, path) } else { use_keys(tab, path) }
      points =
        saved_lines(tab).flat_map(line => line.points.map(((x, y)) => (x.round(), y.round())))
      outcomes.push(json.encode((seeds(tab), points)))
    }

    expect outcomes[1] == outcomes[0]
  }
}

test "a right click rejects nothing, rubs out nothing and leaves no dot" {
  tab = open_paused([welded_row(three_plugs)])
  expect welded(tab).map(plug => plug.scrap.steps()) == [7, 6, 7]
  tab.click(each("Chalk", "Sponge"))
  for at in [welded(tab)[1].grip(), Point(900.0, 400.0)] {
    wait(1s)
    tab.point_at(stage, at.x, at.y)
    tab.right_click(stage)
    expect tally(tab) == "3 pieces · 100%" and chalk_ends(tab).is_empty()
  }
}

test "Escape, or a change of tool, abandons the line that's being drawn" {
  tab = open_page()
  tab.point_at(stage, 300.0, 300.0)
  tab.pointer_down()
  tab.point_at(stage, 500.0, 300.0)
  tab.press(each("escape", "s"))
  tab.pointer_up()
  expect chalk_ends(tab).is_empty()
}
