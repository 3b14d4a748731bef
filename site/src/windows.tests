import test_tabs { BrowserTab, css, open_tab, wait }

with test_tabs

const elsewhere = "The crane is working in another window."

fn open_window() -> BrowserTab {
  tab = open_tab("/")
  tab.set_frame_rate(5)
  tab
}

fn status(tab: BrowserTab) -> Text { tab.texts(css(".activity"))[0] }
fn count_pieces(tab: BrowserTab) -> Int { tab.count(css(".sculpture .object")) }

// The first has been building a cat for three seconds, and has just been paused.
fn two_windows_on_a_cat() -> (BrowserTab, BrowserTab) {
  (first, second) = (open_window(), open_window())
  first.click("Animals")
  first.click("Cat")
  wait(3s)
  first.click("Pause")
  (first, second)
}

test "Pause stops the sculpture in both windows" {
  (first, second) = two_windows_on_a_cat()
  at_pause = count_pieces(first)
  wait(20s)
  expect at_pause > 0 and [first, second].map(count_pieces) == [at_pause, at_pause]
  expect [first, second].map(status) == ["The river and the crane are paused.", elsewhere]
}

fn read_all(tab: BrowserTab, objects: Str, name: Str) -> List<Text?> {
  List.filled_by(
    tab.count(css(objects)),
    i => tab.attribute(css("{objects}:nth-child({i + 1})"), name),
  )
}

fn sculpture_in(tab: BrowserTab) -> List<Text?> { read_all(tab, ".sculpture .object", "data-seed") }

fn moving_parts(tab: BrowserTab) -> List<Text?> {
  [".ripples:first-child", ".river .object:last-child", ".magnet"].map(
    part => tab.attribute(css(part), "transform")
  )
}

fn says_paused(tab: BrowserTab) -> Bool {
  status(tab).contains("paused") or tab.attribute("Pause", "aria-pressed") == "true"
}

// Lets some time pass, in which just this window may work, and only if it isn't paused.
fn expect_crane_in(tabs: [BrowserTab], working: Int) {
  before = tabs.map(tab => (moving_parts(tab), sculpture_in(tab), says_paused(tab)))
  wait(2s)
  for i, tab in tabs {
    (parts, pieces, was_paused) = before[i]
    expect (i, moving_parts(tab) != parts) == (i, i == working and not was_paused)
    expect (i, status(tab) == elsewhere) == (i, i != working)
    expect sculpture_in(tab) == sculpture_in(tabs[working])
    if was_paused { expect sculpture_in(tab) == pieces }
  }
}

type Use = open | bring_to_front | click | type_a_key | click_pause | type_pause

fn use(tab: BrowserTab, how: Use) {
  match how {
    :open => tab.reload()
    :bring_to_front => {
      tab.hide()
      tab.show()
    }
    :click => tab.click("Sponge")
    :type_a_key => tab.press("x")
    :click_pause => tab.click("Pause")
    :type_pause => tab.press("p")
  }
}

test "only the window that was used last works, and none that says it's paused gains a piece" {
  set_time_limit(120s)
  (first, second) = two_windows_on_a_cat()
  tabs = [first, second, open_window()]
  expect_crane_in(tabs, 2)

  // Each use follows each other, both in another window and in the same one.
  (one, other) = (Use.all[each(0..Use.all.size)], Use.all[each(0..Use.all.size)])
  for (window, how) in [(0, one), (1, other), (1, one), (0, other)] {
    use(tabs[window], how)
    expect_crane_in(tabs, window)
  }
}
