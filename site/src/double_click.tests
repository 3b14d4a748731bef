import test_tabs { BoundingBox, BrowserTab, css, wait }
import ./driver { chalk_ends, open_page, put_up, stage, welded }
import ./rules/geometry { Point }
import ./views/picks { click, finished }

with test_tabs

fn middle(box: BoundingBox) -> Point { Point(box.x + box.width / 2.0, box.y + box.height / 2.0) }

// Where a pixel of the window is in the scene.
fn in_scene(tab: BrowserTab, pixel: Point) -> Point {
  view = driver.numbers_in(tab.attribute(stage, "viewBox") else panic("the stage has no view"))
  box = tab.bounding_box(stage)
  Point(view[0], view[1]) + (pixel - Point(box.x, box.y)) * (view[2] / box.width)
}

fn double_click(tab: BrowserTab, target: Str) {
  tab.hover(target)
  click(tab)
  wait(120ms)
  click(tab)
}

test "a double click on Keep it leaves the whole snail, and a click a second later works" {
  set_time_limit(120s)
  tab = open_page()
  tab.resize(1400, 900)
  put_up(tab, finished(:snail))
  tab.reload()
  (before, saved) = (welded(tab), tab.stored(:local, "sculpture"))
  tool = each("Chalk", "Sponge")
  tab.click(tool)
  tab.click("Clear wall")
  behind = in_scene(tab, middle(tab.bounding_box("Keep it")))
  hidden = before.min_by(it => behind.distance_to_path(it.spine())) else panic("there's no snail")
  expect behind.distance_to_path(hidden.spine()) < 16.0

  double_click(tab, "Keep it")
  expect welded(tab) == before and tab.stored(:local, "sculpture") == saved
  expect chalk_ends(tab).is_empty() and tab.has_text(css(".tally"), "· 100%")
  if tool == "Chalk" {
    wait(1s)
    click(tab)
    expect welded(tab) == before.filter(it => it != hidden)
  }
}

test "a double click on Heron or on Got it leaves no dot, and chooses no object" {
  tab = open_page()
  tab.click("Pause")
  tab.click("Animals")
  double_click(tab, "Heron")
  expect chalk_ends(tab).size == 6

  wait(1s)
  tab.click("Help")
  double_click(tab, "Got it")
  expect tab.count(css("dialog, .chosen")) == 0 and chalk_ends(tab).size == 6
}
