import test_tabs { css, wait }
import ../driver { chalk_ends, draw, is_at, open_page, open_phone, position_of, stage }

with test_tabs

test "a phone shows the middle of the scene, and the crane stays in it" {
  tab = open_phone()
  expect not tab.overflows_horizontally(css("html"))
  expect tab.attribute(stage, "viewBox") == "350 0 700 780"

  tab.tap("Clear wall")
  tab.finger_down(stage, 450.0, 300.0)
  tab.finger_move(stage, 950.0, 200.0)
  tab.finger_up()
  expect is_at(chalk_ends(tab)[0].0, 450.0, 300.0) and is_at(chalk_ends(tab)[0].1, 950.0, 200.0)
  wait(2s)
  for _ in 0..15 {
    wait(400ms)
    expect 350.0 < position_of(tab, ".magnet").x < 1050.0
  }
}

test "turning a screen upright never hides a line" {
  tab = open_page()
  draw(tab, [(100.0, 300.0), (500.0, 300.0)])
  tab.resize(600, 900)
  expect tab.attribute(stage, "viewBox") == "0 0 1400 780"
  tab.click("Undo line")
  expect tab.attribute(stage, "viewBox") == "350 0 700 780"
}
