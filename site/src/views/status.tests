import test_tabs { BrowserTab, css, open_tab, wait }
import ../driver { click, open_paused, open_saved, point_at, tally, wait_until_built, welded }
import ../rules/samples { three_plugs, welded_mudguard, welded_row }

with test_tabs

// The whole sculpture is one mudguard, which no other kind can replace.
fn open_with_mudguard() -> BrowserTab {
  tab = open_saved([welded_mudguard()])
  tab.set_frame_rate(5)
  wait(1s)
  tab
}

fn open_and_reject_mudguard() -> BrowserTab {
  tab = open_with_mudguard()
  tab.press_in("Reject the mudguard", "enter")
  tab
}

fn is_holding_out(tab: BrowserTab) -> Bool {
  tab.texts(css(".tally, .activity")) == ["0 pieces · 0%", "Holding out for a better piece…"]
}

fn is_refitting(tab: BrowserTab) -> Bool {
  tab.has_text(css(".activity"), "Fishing out") or tab.has_text(css(".activity"), "Welding on")
}

test "a stretch holds out for 15 seconds, not counting a pause, and is then refitted" {
  tab = open_and_reject_mudguard()
  wait(5s)
  expect is_holding_out(tab)
  tab.press("p")
  wait(1m)
  tab.press("p")
  wait(9.6s)
  expect is_holding_out(tab)
  wait(1s)
  expect is_refitting(tab)
  wait_until_built(tab)
}

test "at triple speed, a stretch holds out for 5 seconds" {
  tab = open_and_reject_mudguard()
  tab.press("f")
  wait(4.8s)
  expect is_holding_out(tab)
  wait(400ms)
  expect is_refitting(tab)
}

test "a reload ends the wait" {
  tab = open_and_reject_mudguard()
  tab.reload()
  expect is_refitting(tab)
}

test "the crane's move to another window ends the wait, even if it comes straight back" {
  first = open_and_reject_mudguard()
  second = open_tab("/")
  expect is_refitting(second)
  first.press("x")
  expect is_refitting(first)
}

test "a stretch holds out when it's rejected by the key that brings the crane over" {
  first = open_with_mudguard()
  _ = open_tab("/")
  first.press_in("Reject the mudguard", "enter")
  wait(14s)
  expect is_holding_out(first)
}

test "a screen reader is told that the sculpture is finished, only while it is" {
  tab = open_paused([welded_row(three_plugs)])
  spoken = css(".sr-only[role=status]")
  expect tab.texts(spoken) == ["The sculpture is finished."]
  point_at(tab, welded(tab)[0])
  click(tab)
  expect tab.texts(spoken) == [""] and tally(tab) == "2 pieces · 65%"
}
