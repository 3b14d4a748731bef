import test_tabs { css, open_blank_tab, open_tab, wait }
import ./driver {
  chalk_ends, is_at, open_page, open_window, open_with_sculpture, saved_sculpture, seeds, store,
  wait_until_built, welded,
}
import ./rules/keepsake { KeptLine }
import ./rules/samples { short_can }

with test_tabs

test "the metal and the chalk are still there after a reload" {
  tab = open_with_sculpture()
  before = welded(tab).map(piece => (piece.scrap, piece.pose))
  driver.draw(tab, [(200.0, 150.0), (400.0, 150.0)])
  tab.reload()
  expect welded(tab).map(piece => (piece.scrap, piece.pose)) == before
  expect chalk_ends(tab).size == 1 and is_at(chalk_ends(tab)[0].1, 400.0, 150.0)

  tab.click("Clear wall")
  expect tab.is_visible("Scrap this sculpture?")
}

test "a fussy crane is still fussy after a reload" {
  tab = open_page()
  tab.click("Fussy")
  tab.reload()
  expect tab.attribute("Fussy", "aria-pressed") == "true"
}

test "every crane that can work on the sculpture has the setting that was chosen last" {
  set_time_limit(4m)
  (chooser, already_open) = (open_tab("/"), open_tab("/"))
  already_open.click(each("Fussy", "Loose"))
  chosen = each("Fussy", "Fair", "Loose")
  chooser.click(chosen)
  if each(false, true) { chooser.click("Clear wall") }

  chooser.reload()
  for tab in [chooser, already_open, open_tab("/")] {
    expect tab.texts(css("footer [aria-pressed='true']")) == [chosen]
  }
}

test "a wall that was cleared stays clear" {
  tab = open_page()
  tab.reload()
  expect tab.texts(css(".tally")) == ["0 pieces · 0%"] and chalk_ends(tab).is_empty()
}

test "a save that can't be read is like a first visit" {
  tab = open_blank_tab()
  tab.store(:local, "sculpture", "rust")
  tab.visit("/")
  expect welded(tab).size > 5
}

test "a save that names one can twice shows it once, and chalk in its second place" {
  points = List.filled_by(21, i => "[{500 + i * 8},300]").join(",")
  twice = [0, 10].map(from => "\{\"seed\":{short_can},\"from\":{from}}").join(",")
  tab = open_blank_tab()
  tab.store(:local, "sculpture", `{"lines":[{"points":[` + points + `],"pieces":[` + twice + "]}]}")
  tab.visit("/")
  expect seeds(tab) == [short_can]
  [(from, to)] = chalk_ends(tab) else panic("there should be one stretch")
  expect is_at(from, 532.0, 300.0) and is_at(to, 660.0, 300.0)
}

test "two tabs work on one sculpture, and neither loses the other's lines" {
  set_time_limit(120s)
  (first, second) = (open_page(), open_window())
  driver.draw(first, [(200.0, 150.0), (400.0, 150.0)])
  wait(1s)
  driver.draw(second, [(600.0, 350.0), (760.0, 350.0)])
  wait_until_built(second)
  wait(2s)
  expect first.is_disabled("Undo line")

  second.close()
  first.reload()
  expect welded(first).sum(piece => piece.scrap.steps()) == 25 + 20
}

test "a line can still be undone after another tab's crane has welded to it" {
  set_time_limit(120s)
  (first, second) = (open_page(), open_window())
  driver.draw(first, [(200.0, 150.0), (800.0, 150.0)])
  second.click("Chalk")
  wait(4s)
  expect not welded(first).is_empty() and not first.is_disabled("Undo line")
  first.click("Undo line")
  expect welded(first).is_empty() and chalk_ends(first).is_empty()
}

type Change = title | rejection | new_line | lost_line | moved_line

test "another tab's save ends Undo just when it has changed the chalk" {
  tab = open_page()
  for change in Change.all {
    tab.click("Animals")
    tab.click("Heron")
    if tab.is_visible("Scrap it") { tab.click("Scrap it") }
    wait(3s)

    var saved = saved_sculpture(tab)
    match change {
      :title => saved.title = "Stork"
      :rejection => for edit line in saved.lines { line.pieces = [] }
      :new_line => saved.lines.push(KeptLine { points: [(90.0, 90.0), (98.0, 90.0)], pieces: [] })
      :lost_line => _ = saved.lines.pop()
      :moved_line => saved.lines[0].points[0].1 += 1.0
    }

    store(tab, saved)
    expect tab.is_disabled("Undo line") == (change is not :title | :rejection)
  }
}

test "someone who has only watched the fish still gets the notes next time" {
  tab = open_tab("/")
  wait(1s)
  tab.reload()
  expect tab.is_visible("Draw anywhere")
}

test "choosing the same animal again builds it afresh" {
  tab = open_tab("/")
  tab.click("Animals")
  tab.click("Fish")
  expect welded(tab).is_empty() and chalk_ends(tab).size == 6
}
