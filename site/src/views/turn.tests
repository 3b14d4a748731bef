import test_tabs { BrowserTab, becomes_true, css, open_tab, wait }
import ../commands
import ../driver {
  Seen, chalk_ends, click, click_on, drag_to, draw, has_swapped_ends, head, is_at, is_can_of_five,
  marked_seeds, open_page, open_to_turn, open_window, pause_for, places_of, point_at, pose_of,
  put_up, saved_lines, see, stage, status, steer, tail, tally, wait_until_built, welded, welds,
}
import ../rules/geometry { Point, Pose }
import ../rules/keepsake { KeptLine }
import ../rules/samples {
  bolt, curved_wrench, finished, horseshoe, nut, other_short_can, short_can, starting_at,
  straight_wrench, tight_hook, welded_alone, welded_row,
}
import ./svg

with test_tabs

test "a click swaps a bolt's ends and changes nothing else, and another swaps them back" {
  tab = open_to_turn([welded_row([short_can, bolt, other_short_can])])
  (before, blobs, saved) = (welded(tab), welds(tab), tab.stored(:local, "sculpture"))
  expect is_at(head(before[1]), 132.0, 200.0)
  expect status(tab) == "Click a piece to turn it end for end."

  point_at(tab, before[1])
  expect status(tab) == "Click to turn this bolt end for end."
  expect see(tab, ".turnable") == before[1] and tab.count(css(".aimed, .doomed, .mark")) == 0
  click(tab)
  after = welded(tab)
  expect is_at(head(after[1]), 188.0, 200.0) and has_swapped_ends(after[1], before[1])
  expect [after[0], after[2]] == [before[0], before[2]] and welds(tab) == blobs
  expect tab.count(css(".spent")) == 0 and tab.texts(css(".tally")) == ["3 pieces · 100%"]
  expect tab.is_disabled("Undo line")

  click_on(tab, after[1])
  expect welded(tab) == before and tab.stored(:local, "sculpture") == saved
}

test "a curved wrench that's turned while paused still bulges upward" {
  tab = open_to_turn([welded_alone(curved_wrench)])
  if head(welded(tab)[0]).x > 700.0 { click_on(tab, welded(tab)[0]) }
  before = welded(tab)[0]
  tab.click("Pause")
  click_on(tab, before)
  after = welded(tab)[0]
  expect head(before).x < 700.0 < head(after).x and has_swapped_ends(after, before)
  expect [before, after].all(it => it.spine()[7].y < min(head(it).y, tail(it).y) - 7.0)
}

test "a hook that wouldn't fit the other way round isn't lit or turned, and the status says why" {
  tab = open_to_turn([welded_alone(tight_hook)])
  hook = welded(tab)[0]
  point_at(tab, hook)
  expect status(tab) == "This hook won't fit the other way round."
  expect tab.count(css(".turnable, .aimed")) == 0
  click(tab)
  tab.hover("Pause")
  expect welded(tab) == [hook] and status(tab) == "This hook won't fit the other way round."
  wait(3.2s)
  expect status(tab) == "Click a piece to turn it end for end."
}

test "Turn does nothing to the load, bare chalk or the empty wall, and a drag draws nothing" {
  set_time_limit(120s)
  tab = open_page()
  put_up(tab, [welded_row([short_can, bolt, other_short_can])])
  draw(tab, [(600.0, 150.0), (1000.0, 150.0)])
  expect becomes_true(
    9s,
    () => tab.count(css(".crane .object")) == 1 and pose_of(tab, ".crane .object").at.y < 480.0,
  )
  tab.press("p")
  tab.press("t")
  (before, chalk, load) = (welded(tab), chalk_ends(tab), see(tab, ".crane .object"))
  click_on(tab, load)
  expect status(tab) == "The crane's load can't be turned."
  for spot in [(990.0, 150.0), (1200.0, 400.0)] {
    wait(3.2s)
    draw(tab, [spot])
    expect status(tab) == "There's no welded piece here to turn."
  }

  point_at(tab, before[0])
  expect status(tab) == "Click to turn this can end for end."
  draw(tab, [(160.0, 200.0), (800.0, 150.0), (1200.0, 400.0)])
  expect welded(tab) == before and chalk_ends(tab) == chalk and see(tab, ".crane .object") == load

  tab.press("p")
  wait_until_built(tab)
  expect welded(tab)[..3] == before and places_of(tab, load.id) == [0, 0, 1]
}

test "a marked wrench can be turned under a can's ghost, and still falls as the can is welded" {
  set_time_limit(120s)
  tab = open_page()
  tab.click("Turn")
  can = pause_for(tab, [welded_row([straight_wrench])], is_can_of_five)
  wrench = welded(tab)[0]
  drag_to(tab, can, 6.5)
  ghost = pose_of(tab, ".pick .ghost")
  expect welded(tab) == [wrench] and marked_seeds(tab) == [straight_wrench]

  click_on(tab, wrench)
  expect has_swapped_ends(welded(tab)[0], wrench) and marked_seeds(tab) == [straight_wrench]
  expect pose_of(tab, ".pick .ghost") == ghost
  tab.click("Pause")
  expect becomes_true(5s, () => places_of(tab, can.id) == [0, 0, 1])
  expect welded(tab) == [Seen { ..can, pose: ghost }]
  expect places_of(tab, wrench.id) == [1, 0, 0]
}

test "a wrench that has the focus is turned by Enter or Space, and rejected with Chalk in hand" {
  tab = open_page()
  put_up(tab, [welded_row([straight_wrench, bolt])])
  before = welded(tab)
  tab.press("t")
  tab.focus(stage)
  tab.press("tab")
  key = each("enter", "space")
  tab.press(key)
  expect has_swapped_ends(welded(tab)[0], before[0]) and welded(tab)[1] == before[1]
  expect tab.is_focused("Turn the wrench")
  tab.press(key)
  expect welded(tab) == before

  tab.press("c")
  expect tab.is_focused("Reject the wrench")
  tab.press("enter")
  expect welded(tab) == before[1..]
}

test "a key that's held turns a piece once" {
  tab = open_to_turn([welded_row([bolt])])
  before = welded(tab)[0]
  tab.focus("Turn the bolt")
  tab.key_down("enter")
  tab.key_repeat("enter")
  tab.key_up("enter")
  expect has_swapped_ends(welded(tab)[0], before)
}

test "a key that can't turn its hook says why, wherever the mouse is resting" {
  tab = open_to_turn([welded_row([bolt]), welded_alone(tight_hook)])
  before = welded(tab)
  point_at(tab, before[0])
  tab.press_in("Turn the hook", "enter")
  expect welded(tab) == before and status(tab) == "This hook won't fit the other way round."
  expect tab.texts(css(".snag[aria-live]")) == [status(tab)]
}

test "Enter turns the piece under the cursor, even after Space was pressed elsewhere" {
  tab = open_to_turn([welded_alone(curved_wrench)])
  before = welded(tab)[0]
  tab.focus(stage)
  steer(tab, Point(700.0, 400.0))
  tab.press("space")
  steer(tab, Point(700.0, 300.0))
  expect status(tab) == "Click to turn this wrench end for end." and tab.count(css(".trail")) == 0
  tab.press("enter")
  expect has_swapped_ends(welded(tab)[0], before) and chalk_ends(tab).is_empty()
}

test "a whisker that's turned points outward on the plinth and in the picture" {
  set_time_limit(120s)
  tab = open_to_turn(finished(:cat))
  nose = Point(645.0, 246.0)
  whisker = welded(tab).first_where(
    it => it.scrap.kind == :wrench
      and head(it).distance_to(nose) < 70.0
      and tail(it).distance_to(nose) > 140.0
      and tail(it).y < 290.0
  ) else panic("no whisker has its jaw in a cheek")
  tab.click("Unveil")
  materials = tab.texts(css(".materials"))
  tab.click("Back to the river")

  click_on(tab, whisker)
  turned = see(tab, ".sculpture .object[data-id='{whisker.id}']")
  expect head(turned).distance_to(nose) > 140.0
  tab.click("Unveil")
  tab.click("Download picture")
  expect tab.texts(css(".materials")) == materials
  for (piece, is_shown) in [(turned, true), (whisker, false)] {
    transform = svg.transform(piece.pose)
    expect tab.count(css(".exhibit .piece[transform='{transform}']")) == Int(is_shown)
    expect tab.downloads()[0].text().contains(transform) == is_shown
  }
}

fn looks(tab: BrowserTab) -> List<(Int, Pose)> { welded(tab).map(it => (it.scrap.seed, it.pose)) }

test "a turn that brings the crane over shows in both windows, and outlasts a reload" {
  set_time_limit(120s)
  first = open_to_turn([welded_row([short_can, bolt, other_short_can])])
  second = open_window()
  (before, as_welded) = (welded(first), looks(first))
  click_on(first, before[1])
  wait(1s)
  expect has_swapped_ends(welded(first)[1], before[1]) and looks(second) == looks(first)

  second.reload()
  expect has_swapped_ends(welded(second)[1], before[1])
  second.click("Fussy")
  second.press("t")
  second.press_in("Turn the bolt", "enter")
  expect looks(first) == as_welded and looks(second) == as_welded
}

test "turning a piece of the opening fish makes it someone's work, which is kept" {
  tab = open_tab("/")
  tab.press("t")
  before = looks(tab)
  straight = welded(tab).first_where(it => it.scrap.kind.form == :straight) else panic("none is")
  tab.press_in(css(".sculpture .object[data-id='{straight.id}']"), "enter")
  turned = looks(tab)
  tab.reload()
  expect turned != before and looks(tab) == turned
}

fn straight_wrench_in(tab: BrowserTab) -> Seen {
  welded(tab).first_where(
    it => it.scrap.kind == :wrench and it.scrap.spine.all(point => point.y.abs() < 1.0)
  ) else panic("no wrench is straight")
}

// On a line that isn't just its own shape, an end is only within 4 units of its weld, either way.
fn is_turned_now(tab: BrowserTab, before: Seen) -> Bool {
  now = see(tab, ".sculpture .object[data-id='{before.id}']")
  head(now).distance_to(tail(before)) <= 8.0 and tail(now).distance_to(head(before)) <= 8.0
}

fn tool_in_hand(tab: BrowserTab) -> List<Text> { tab.texts(css("header [aria-pressed=true]")) }

test "Turn stays in hand when a question is declined, and Chalk comes when the wall is cleared" {
  set_time_limit(120s)
  tab = open_to_turn(finished(:cat))
  (wrench, tally) = (straight_wrench_in(tab), tab.texts(css(".tally")))
  tab.click("Clear wall")
  tab.click("Keep it")
  expect tool_in_hand(tab) == ["Turn"]
  tab.click("Animals")
  tab.click("Heron")
  tab.press("escape")
  expect tool_in_hand(tab) == ["Turn"]

  click_on(tab, wrench)
  expect is_turned_now(tab, wrench)
  expect tab.texts(css(".tally")) == tally

  tab.click("Clear wall")
  tab.click("Scrap it")
  expect welded(tab).is_empty() and chalk_ends(tab).is_empty() and tool_in_hand(tab) == ["Chalk"]

  tab.click("Turn")
  tab.click("Animals")
  tab.click("Heron")
  expect chalk_ends(tab).size == 6 and tool_in_hand(tab) == ["Chalk"]
}

// Assistive software sends a button a click, and some sends a pointer's press before that.
fn activate(tab: BrowserTab, piece: Seen, has_pointer: Bool) {
  button = css(".object[data-id='{piece.id}']")
  if has_pointer {
    tab.fire_event(button, "pointerdown")
    tab.fire_event(button, "pointerup")
  }

  tab.fire_event(button, "click")
}

test "a screen reader's press turns a wrench once, and with Chalk in hand rejects just that" {
  set_time_limit(120s)
  tab = open_to_turn(finished(:cat))
  wrench = straight_wrench_in(tab)
  others = welded(tab).filter(it => it != wrench)
  has_pointer = each(false, true)
  activate(tab, wrench, has_pointer)
  expect is_turned_now(tab, wrench) and welded(tab).filter(it => it.id != wrench.id) == others
  expect status(tab) == "Click a piece to turn it end for end."

  tab.click("Chalk")
  wait(1s)
  activate(tab, wrench, has_pointer)
  expect welded(tab) == others and chalk_ends(tab).size == 1
}

test "activating any piece does just what Enter does on it, whatever is in hand" {
  set_time_limit(120s)

  // The middle of the horseshoe's box isn't on its metal, but on the nut inside it.
  lines: List<KeptLine> = [
    welded_alone(horseshoe),
    starting_at(welded_row([nut]), 696.0, 300.0),
    starting_at(welded_alone(tight_hook), 400.0, 300.0),
    welded_row([straight_wrench, bolt]),
  ]
  tab = open_page()
  can = pause_for(tab, lines, is_can_of_five)
  (tool, is_choosing) = each(("c", false), ("s", false), ("t", false), ("c", true), ("t", true))
  tab.press(tool)
  for i in 0..5 {
    outcomes = [none, some(false), some(true)].map(has_pointer => {
      put_up(tab, [])
      put_up(tab, lines)
      if is_choosing { click_on(tab, can) }
      wait(600ms)
      piece = welded(tab)[i]
      if has_pointer is some(it) {
        activate(tab, piece, it)
      } else {
        tab.press_in(css(".object[data-id='{piece.id}']"), "enter")
      }

      expect tab.count(css(".chosen")) == Int(is_choosing)
      (saved_lines(tab), tab.texts(css(".snag")), tab.count(css(".pick")))
    })

    expect (i, outcomes[1], outcomes[2]) == (i, outcomes[0], outcomes[0])
  }
}
