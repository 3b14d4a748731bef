import test_tabs { css, wait }
import ./driver { open_page, pose_of }

with test_tabs

test "the river is full from the start, and flows to the right" {
  tab = open_page()
  expect tab.count(css(".river .object")) > 40
  before = pose_of(tab, ".object[data-id='9']")
  wait(2s)
  expect (pose_of(tab, ".object[data-id='9']").at.x - before.at.x).is_near(2.0 * 38.0, 0.1)
}
