import test_tabs { BrowserTab, css }
import ./driver { chalk_ends, open_page, open_paused, position_of, put_up, seeds, stage }
import ./rules/geometry { Point }
import ./rules/samples { starting_at, two_cans, welded_row }

with test_tabs

fn press_keys(tab: BrowserTab, keys: Str) {
  for key in keys.words() { tab.press(key) }
}

test "an arrow moves the cursor by 10, by 50 with Shift, and not at all with Ctrl or Alt" {
  tab = open_paused([])
  tab.focus(stage)
  for (key, x) in [
    ("up", 700.0), ("ctrl+left", 700.0), ("alt+right", 700.0), ("left", 690.0),
    ("shift+left", 640.0),
  ] {
    tab.press(key)
    expect (key, position_of(tab, ".cursor")) == (key, Point(x, 299.0))
  }
}

test "a line can be drawn and rubbed out with only a keyboard" {
  tab = open_page()
  tab.focus("Animals")
  press_keys(tab, "tab left space shift+right shift+down enter")
  expect chalk_ends(tab) == [(Point(690.0, 309.0), Point(740.0, 359.0))]
  press_keys(tab, "s enter")
  expect chalk_ends(tab).is_empty()
}

test "the cursor names the piece that it's on, and Enter does nothing while it's hidden" {
  tab = open_page()
  put_up(tab, [starting_at(welded_row(two_cans), 500.0, 309.0)])
  tab.focus(stage)
  press_keys(tab, "enter shift+left shift+left shift+left")
  expect tab.texts(css(".activity")) == ["Click to send this can back."]
  tab.point_at(stage, 900.0, 200.0)
  tab.press("enter")
  expect tab.count(css(".cursor")) == 0 and seeds(tab) == two_cans and chalk_ends(tab).is_empty()
}

test "a line that's begun with the keys outlasts a move of the focus, but not Escape" {
  tab = open_page()
  tab.focus(stage)
  press_keys(tab, "up space shift+up tab shift+tab")
  expect tab.count(css(".trail")) == 1
  tab.press("escape")
  expect tab.count(css(".trail")) == 0 and chalk_ends(tab).is_empty()
}
