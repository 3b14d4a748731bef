import test_tabs { becomes_true, css, wait }
import ../driver {
  chalk_ends, draw, open_page, pose_of, position_of, see, wait_until_built, welded,
}
import ../rules/chalk { Line }
import ../rules/geometry { Point }

with test_tabs

test "the object that's numbered 1 is welded where the plan showed it" {
  tab = open_page()
  tab.click("Pause")
  draw(tab, [(300.0, 400.0), (500.0, 200.0), (1100.0, 300.0)])
  wait(5s)
  expect welded(tab).is_empty() and tab.is_visible("The river and the crane are paused.")
  expect tab.texts(css(".destination text")) == ["1", "2", "3", "4", "5"]
  expect tab.texts(css(".choice text")) == ["1", "2", "3", "4", "5"]

  id = tab.attribute(css(".job:first-child"), "data-id") else panic("a job has no id")
  chosen = see(tab, ".river .object[data-id='{id}']")
  expect position_of(tab, ".job:first-child .choice").distance_to_path(chosen.spine()) < 0.1
  planned = pose_of(tab, ".job:first-child .shape")

  tab.press("p")
  wait(3s)
  expect pose_of(tab, ".sculpture .object[data-id='{id}']") == planned
}

test "triple speed is three times as fast" {
  tab = open_page()
  floater = ".object[data-id='{see(tab, ".river .object:last-child").id}']"
  start = position_of(tab, floater).x
  wait(2s)
  usual = position_of(tab, floater).x - start
  tab.press("f")
  middle = position_of(tab, floater).x
  wait(2s)
  expect (position_of(tab, floater).x - middle).is_near(3.0 * usual, 0.1)
}

test "dots stay as chalk when the river runs out of nuts, until more arrive" {
  set_time_limit(5m)
  tab = open_page()
  tab.click("Triple speed")

  // Two rivers in five have enough nuts for a row of dots, so this may take more than one.
  var dots = 0
  for row in 0..6 {
    for i in 0..14 { draw(tab, [(F64(400 + i * 40), F64(500 - row * 60))]) }
    dots += 14
    _ = becomes_true(
      20s,
      () => tab.has_text(css(".activity"), "No match yet")
        or tab.has_text(css(".activity"), "All welded"),
    )
    if tab.has_text(css(".activity"), "No match yet") { break }
  }

  expect tab.has_text(css(".activity"), "No match yet")
  left = dots - welded(tab).size
  expect chalk_ends(tab).size == left and tab.has_text(css(".activity"), "for {left} stretch")

  wait_until_built(tab)
  expect tab.texts(css(".tally")) == ["{dots} pieces · 100%"]
}

test "a fussy crane keeps closer to the line" {
  tab = open_page()
  tab.click("Fussy")
  expect tab.attribute("Fussy", "aria-pressed") == "true"
  tab.click("Triple speed")
  teeth = List.filled_by(9, i => (F64(400 + i * 50), F64(300 + i % 2 * 14)))
  draw(tab, teeth)
  wait_until_built(tab)
  line = Line.along(teeth.map(((x, y)) => Point(x, y)))
  for piece in welded(tab) {
    between_ends = piece.spine()[1..piece.scrap.steps()]
    expect between_ends.all(point => point.distance_to_path(line.points) <= 2.6)
  }
}
