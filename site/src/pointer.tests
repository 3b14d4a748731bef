import test_tabs { css }
import ./driver {
  chalk_ends, is_at, open_page, open_with_sculpture, places_of, stage, wait_until_built, welded,
}

with test_tabs

test "a second finger doesn't disturb the first one's line" {
  tab = open_page()
  tab.finger_down(stage, 300.0, 300.0)
  tab.finger_down(stage, 900.0, 450.0, finger: 2)
  tab.finger_move(stage, 950.0, 450.0, finger: 2)
  tab.finger_up(finger: 2)
  tab.finger_move(stage, 500.0, 300.0)
  tab.finger_up()
  [(from, to)] = chalk_ends(tab) else panic("there should be one line")
  expect is_at(from, 300.0, 300.0) and is_at(to, 500.0, 300.0)
  wait_until_built(tab)
  expect welded(tab).sum(piece => piece.scrap.steps()) == 25
}

test "an interrupted touch leaves no line" {
  tab = open_page()
  tab.finger_down(stage, 300.0, 300.0)
  tab.finger_move(stage, 500.0, 300.0)
  expect tab.count(css(".trail")) == 1
  tab.cancel_touch()
  expect tab.count(css(".trail")) == 0 and chalk_ends(tab).is_empty()
}

test "a finger needn't be as exact as a mouse" {
  tab = open_with_sculpture()
  last = welded(tab).last() else panic("nothing was welded")
  tab.finger_down(stage, 921.0, 300.0)
  tab.finger_move(stage, 921.0, 311.0)
  tab.finger_up()
  expect places_of(tab, last.id) == [1, 0, 0]
}
