import test_tabs { BrowserTab, css, open_tab, wait }

with test_tabs

const elsewhere = "The crane is working in another window."

fn open_window() -> BrowserTab {
  tab = open_tab("/")
  tab.set_frame_rate(5)
  tab
}

fn status(tab: BrowserTab) -> Text { tab.texts(css(".activity"))[0] }
fn count_pieces(tab: BrowserTab) -> Int { tab.count(css(".sculpture .object")) }

// The first has been building a cat for three seconds, and has just been paused.
fn two_windows_on_a_cat() -> (BrowserTab, BrowserTab) {
  (first, second) = (open_window(), open_window())
  first.click("Animals")
  first.click("Cat")
  wait(3s)
  first.click("Pause")
  (first, second)
}

test "Pause stops the sculpture in both windows" {
  (first, second) = two_windows_on_a_cat()
  at_pause = count_pieces(first)
  wait(20s)
  expect at_pause > 0 and [first, second].map(count_pieces) == [at_pause, at_pause]
  expect [first, second].map(status) == ["The river and the crane are paused.", elsewhere]
}
