import test_tabs { css, open_blank_tab, open_tab, wait }
import ./driver {
  chalk_ends, is_at, open_page, open_with_sculpture, position_of, see, seeds, welded,
}
import ./rules/samples { short_can }

with test_tabs

test "the metal and the chalk are still there after a reload" {
  tab = open_with_sculpture()
  before = welded(tab).map(piece => (piece.scrap, piece.pose))
  driver.draw(tab, [(200.0, 150.0), (400.0, 150.0)])
  tab.reload()
  expect welded(tab).map(piece => (piece.scrap, piece.pose)) == before
  expect chalk_ends(tab).size == 1 and is_at(chalk_ends(tab)[0].1, 400.0, 150.0)

  tab.click("Clear wall")
  expect tab.is_visible("Scrap this sculpture?")
}

test "a fussy crane is still fussy after a reload" {
  tab = open_page()
  tab.click("Fussy")
  tab.reload()
  expect tab.attribute("Fussy", "aria-pressed") == "true"
}

test "every crane that can work on the sculpture has the setting that was chosen last" {
  set_time_limit(4m)
  (chooser, already_open) = (open_tab("/"), open_tab("/"))
  already_open.click(each("Fussy", "Loose"))
  chosen = each("Fussy", "Fair", "Loose")
  chooser.click(chosen)
  if each(false, true) { chooser.click("Clear wall") }

  chooser.reload()
  for tab in [chooser, already_open, open_tab("/")] {
    expect tab.texts(css("footer [aria-pressed='true']")) == [chosen]
  }
}

test "a wall that was cleared stays clear" {
  tab = open_page()
  tab.reload()
  expect tab.texts(css(".tally")) == ["0 pieces · 0%"] and chalk_ends(tab).is_empty()
}

test "a save that can't be read is like a first visit" {
  tab = open_blank_tab()
  tab.store(:local, "sculpture", "rust")
  tab.visit("/")
  expect welded(tab).size > 5
}

test "a save that names one can twice shows it once, and chalk in its second place" {
  points = List.filled_by(21, i => "[{500 + i * 8},300]").join(",")
  twice = [0, 10].map(from => "\{\"seed\":{short_can},\"from\":{from}}").join(",")
  tab = open_blank_tab()
  tab.store(:local, "sculpture", `{"lines":[{"points":[` + points + `],"pieces":[` + twice + "]}]}")
  tab.visit("/")
  expect seeds(tab) == [short_can]
  [(from, to)] = chalk_ends(tab) else panic("there should be one stretch")
  expect is_at(from, 532.0, 300.0) and is_at(to, 660.0, 300.0)
}

test "someone who has only watched the fish still gets the notes next time" {
  tab = open_tab("/")
  wait(1s)
  tab.reload()
  expect tab.is_visible("Draw anywhere")
}

test "choosing the same animal again builds it afresh" {
  tab = open_tab("/")
  tab.click("Animals")
  tab.click("Fish")
  expect welded(tab).is_empty() and chalk_ends(tab).size == 6
}

test "triple speed is three times as fast" {
  tab = open_page()
  floater = ".object[data-id='{see(tab, ".river .object:last-child").id}']"
  start = position_of(tab, floater).x
  wait(2s)
  usual = position_of(tab, floater).x - start
  tab.press("f")
  middle = position_of(tab, floater).x
  wait(2s)
  expect (position_of(tab, floater).x - middle).is_near(3.0 * usual, 0.1)
}
