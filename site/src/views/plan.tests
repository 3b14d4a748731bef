import test_tabs { css, wait }
import ../driver { draw, open_page, pose_of, position_of, see, welded }

with test_tabs

test "the object that's numbered 1 is welded where the plan showed it" {
  tab = open_page()
  tab.click("Pause")
  draw(tab, [(300.0, 400.0), (500.0, 200.0), (1100.0, 300.0)])
  wait(5s)
  expect welded(tab).is_empty() and tab.is_visible("The river and the crane are paused.")
  expect tab.texts(css(".destination text")) == ["1", "2", "3", "4", "5"]
  expect tab.texts(css(".choice text")) == ["1", "2", "3", "4", "5"]

  id = tab.attribute(css(".job:first-child"), "data-id") else panic("a job has no id")
  chosen = see(tab, ".river .object[data-id='{id}']")
  expect position_of(tab, ".job:first-child .choice").distance_to_path(chosen.spine()) < 0.1
  planned = pose_of(tab, ".job:first-child .shape")

  tab.press("p")
  wait(3s)
  expect pose_of(tab, ".sculpture .object[data-id='{id}']") == planned
}
