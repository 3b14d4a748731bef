import test_tabs { becomes_true, css, open_tab, wait }
import ./driver {
  chalk_ends, click_on, draw, is_at, open_page, open_window, places_of, pose_of, position_of, see,
  tally, wait_until_built, welded,
}
import ./rules/chalk { Line }
import ./rules/geometry { Point }

with test_tabs

test "the river is full from the start, and flows to the right" {
  tab = open_page()
  expect tab.count(css(".river .object")) > 40
  before = see(tab, ".river .object:last-child")
  wait(2s)
  drifted = pose_of(tab, ".object[data-id='{before.id}']").at.x - before.pose.at.x
  expect [38.0, 46.0, 50.0, 58.0].any(speed => drifted.is_near(2.0 * speed, 0.1))
}

test "a line is chalk at first, and then pieces that meet end to end along it" {
  tab = open_page()
  draw(tab, [(300.0, 400.0), (500.0, 200.0), (800.0, 300.0)])
  [(from, to)] = chalk_ends(tab) else panic("there should be one line")
  expect is_at(from, 300.0, 400.0) and is_at(to, 800.0, 300.0)

  wait_until_built(tab)
  var reached = from
  for piece in welded(tab) {
    spine = piece.spine()
    ends = [spine[0], spine[spine.size - 1]].sorted_by(end => end.x)
    expect ends[0].distance_to(reached) <= 8.0
    expect spine.all(point => point.distance_to_path([from, Point(500.0, 200.0), to]) <= 6.0)
    reached = ends[1]
  }

  expect reached.distance_to(to) <= 4.0
}

test "an object is drawn on the magnet, and then in the sculpture, and never twice" {
  tab = open_page()
  draw(tab, [(300.0, 300.0), (600.0, 300.0)])
  expect becomes_true(5s, () => tab.count(css(".crane .object")) == 1)
  load = see(tab, ".crane .object")
  expect places_of(tab, load.id) == [0, 1, 0]
  expect load.grip().distance_to(position_of(tab, ".magnet")) < 0.1

  expect becomes_true(5s, () => places_of(tab, load.id) != [0, 1, 0])
  expect places_of(tab, load.id) == [0, 0, 1]
}

test "dots stay as chalk when the river runs out of nuts, until more arrive" {
  set_time_limit(5m)
  tab = open_page()
  tab.click("Triple speed")

  // Two rivers in five have enough nuts for a row of dots, so this may take more than one.
  var dots = 0
  for row in 0..6 {
    for i in 0..14 { draw(tab, [(F64(400 + i * 40), F64(500 - row * 60))]) }
    dots += 14
    _ = becomes_true(
      20s,
      () => tab.has_text(css(".activity"), "No match yet")
        or tab.has_text(css(".activity"), "All welded"),
    )
    if tab.has_text(css(".activity"), "No match yet") { break }
  }

  expect tab.has_text(css(".activity"), "No match yet")
  left = dots - welded(tab).size
  expect chalk_ends(tab).size == left and tab.has_text(css(".activity"), "for {left} stretch")

  wait_until_built(tab)
  expect tab.texts(css(".tally")) == ["{dots} pieces · 100%"]
}

test "a fussy crane keeps closer to the line" {
  tab = open_page()
  tab.click("Fussy")
  expect tab.attribute("Fussy", "aria-pressed") == "true"
  tab.click("Triple speed")
  teeth = List.filled_by(9, i => (F64(400 + i * 50), F64(300 + i % 2 * 14)))
  draw(tab, teeth)
  wait_until_built(tab)
  line = Line.along(teeth.map(((x, y)) => Point(x, y)))
  for piece in welded(tab) {
    between_ends = piece.spine()[1..piece.scrap.steps()]
    expect between_ends.all(point => point.distance_to_path(line.points) <= 2.6)
  }
}

test "a first visit shows a fish under way, which another animal can replace" {
  tab = open_tab("/")
  expect welded(tab).size > 5 and chalk_ends(tab).any(((from, _)) => is_at(from, 552.0, 208.0))
  tab.click("Animals")
  tab.click("Elephant")
  expect welded(tab).is_empty() and chalk_ends(tab).size == 4
  expect is_at(chalk_ends(tab)[3].0, 415.0, 301.0)
}

test "the first sculpture in README.md can be made as it says" {
  set_time_limit(120s)
  tab = open_window()
  tab.click("Clear wall")
  draw(tab, List.filled_by(31, i => (F64(400 + i * 20), 300.0 + 50.0 * (F64(i) / 3.0).sin())))
  wait_until_built(tab)
  expect tally(tab).ends_with("· 100%")

  rejected = welded(tab)[2]
  click_on(tab, rejected)
  expect places_of(tab, rejected.id) == [1, 0, 0] and not tally(tab).ends_with("· 100%")
  wait_until_built(tab)
  expect tally(tab).ends_with("· 100%")

  tab.click("Unveil")
  tab.type("Title", "Eel")
  tab.click("Download picture")
  expect tab.downloads().map(file => file.name) == ["Eel.svg"]
}

test "the page survives someone who presses things at random" {
  set_time_limit(120s)
  tab = open_window()
  expect tab.run_random_steps(40) succeeds
}
