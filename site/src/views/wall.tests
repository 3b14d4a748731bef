import test_tabs { BrowserTab, css, wait }
import ../driver {
  Seen, chalk_ends, click_on, has_swapped_ends, is_can_of_five, is_turned_now, open_page,
  open_paused, open_to_turn, open_with_sculpture, pause_for, places_of, point_at, put_up,
  saved_lines, seeds, stage, status, straight_wrench_in, welded, welds,
}
import ../rules/geometry { Point }
import ../rules/keepsake { KeptLine }
import ../rules/samples {
  bolt, finished, horseshoe, last_plug, middle_plug, nut, starting_at, straight_wrench, three_plugs,
  tight_hook, welded_alone, welded_row,
}

with test_tabs

test "a weld covers each end of every piece that's longer than a nut" {
  tab = test_tabs.open_tab("/")
  blobs = welds(tab)
  for piece in welded(tab).filter(it => it.scrap.steps() > 1) {
    for end in [piece.spine()[0], piece.spine()[piece.scrap.steps()]] {
      expect blobs.any(blob => blob.distance_to(end) < 4.1)
    }
  }
}

// Each piece is also a button, for the keyboard and for a screen reader.

test "a piece can be rejected from the keyboard" {
  tab = open_with_sculpture()
  id = welded(tab)[0].id
  tab.press_in(css(".object[data-id='{id}']"), each("enter", "space"))
  expect places_of(tab, id) == [1, 0, 0]
}

test "with Sponge in hand, Enter on a piece rejects just that, and leaves its line" {
  tab = open_paused([welded_row(three_plugs)])
  tab.click("Sponge")
  expect status(tab) == "Click a line to rub it out, metal and all."
  tab.press_in(css(".sculpture .object:first-child"), "enter")
  expect seeds(tab) == [middle_plug, last_plug]
  expect chalk_ends(tab) == [(Point(100.0, 200.0), Point(156.0, 200.0))]
}

test "a wrench that has the focus is turned by Enter or Space, and rejected with Chalk in hand" {
  tab = open_page()
  put_up(tab, [welded_row([straight_wrench, bolt])])
  before = welded(tab)
  tab.press("t")
  tab.focus(stage)
  tab.press("tab")
  key = each("enter", "space")
  tab.press(key)
  expect has_swapped_ends(welded(tab)[0], before[0]) and welded(tab)[1] == before[1]
  expect tab.is_focused("Turn the wrench")
  tab.press(key)
  expect welded(tab) == before

  tab.press("c")
  expect tab.is_focused("Reject the wrench")
  tab.press("enter")
  expect welded(tab) == before[1..]
}

test "a key that's held turns a piece once" {
  tab = open_to_turn([welded_row([bolt])])
  before = welded(tab)[0]
  tab.focus("Turn the bolt")
  tab.key_down("enter")
  tab.key_repeat("enter")
  tab.key_up("enter")
  expect has_swapped_ends(welded(tab)[0], before)
}

test "a key that can't turn its hook says why, wherever the mouse is resting" {
  tab = open_to_turn([welded_row([bolt]), welded_alone(tight_hook)])
  before = welded(tab)
  point_at(tab, before[0])
  tab.press_in("Turn the hook", "enter")
  expect welded(tab) == before and status(tab) == "This hook won't fit the other way round."
  expect tab.texts(css(".snag[aria-live]")) == [status(tab)]
}

// Assistive software sends a button a click, and some sends a pointer's press before that.
fn activate(tab: BrowserTab, piece: Seen, has_pointer: Bool) {
  button = css(".object[data-id='{piece.id}']")
  if has_pointer {
    tab.fire_event(button, "pointerdown")
    tab.fire_event(button, "pointerup")
  }

  tab.fire_event(button, "click")
}

test "a screen reader's press turns a wrench once, and with Chalk in hand rejects just that" {
  set_time_limit(120s)
  tab = open_to_turn(finished(:cat))
  wrench = straight_wrench_in(tab)
  others = welded(tab).filter(it => it != wrench)
  has_pointer = each(false, true)
  activate(tab, wrench, has_pointer)
  expect is_turned_now(tab, wrench) and welded(tab).filter(it => it.id != wrench.id) == others
  expect status(tab) == "Click a piece to turn it end for end."

  tab.click("Chalk")
  wait(1s)
  activate(tab, wrench, has_pointer)
  expect welded(tab) == others and chalk_ends(tab).size == 1
}

test "activating any piece does just what Enter does on it, whatever is in hand" {
  set_time_limit(120s)

  // The middle of the horseshoe's box isn't on its metal, but on the nut inside it.
  lines: List<KeptLine> = [
    welded_alone(horseshoe),
    starting_at(welded_row([nut]), 696.0, 300.0),
    starting_at(welded_alone(tight_hook), 400.0, 300.0),
    welded_row([straight_wrench, bolt]),
  ]
  tab = open_page()
  can = pause_for(tab, lines, is_can_of_five)
  (tool, is_choosing) = each(("c", false), ("s", false), ("t", false), ("c", true), ("t", true))
  tab.press(tool)
  for i in 0..5 {
    outcomes = [none, some(false), some(true)].map(has_pointer => {
      put_up(tab, [])
      put_up(tab, lines)
      if is_choosing { click_on(tab, can) }
      wait(600ms)
      piece = welded(tab)[i]
      if has_pointer is some(it) {
        activate(tab, piece, it)
      } else {
        tab.press_in(css(".object[data-id='{piece.id}']"), "enter")
      }

      expect tab.count(css(".chosen")) == Int(is_choosing)
      (saved_lines(tab), tab.texts(css(".snag")), tab.count(css(".pick")))
    })

    expect (i, outcomes[1], outcomes[2]) == (i, outcomes[0], outcomes[0])
  }
}
