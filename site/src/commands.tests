import test_tabs { BrowserTab, css, wait }
import ./driver {
  afloat, chalk_ends, click, click_on, draw, ids, is_at, is_turned_now, open_page, open_paused,
  open_to_turn, open_with_sculpture, point_at, straight_wrench_in, tally, welded,
}
import ./rules/samples { finished }

with test_tabs

test "Undo takes back the last line, and leaves the other's pieces alone" {
  tab = open_with_sculpture()
  before = welded(tab)
  draw(tab, [(200.0, 150.0), (400.0, 150.0)])
  tab.press("ctrl+z")
  wait(2s)
  expect welded(tab) == before and chalk_ends(tab).is_empty()
  tab.click("Redo line")
  expect is_at(chalk_ends(tab)[0].0, 200.0, 150.0) and tab.is_disabled("Redo line")
}

test "Undo takes back the last 100 lines, and no more" {
  set_time_limit(120s)
  tab = open_paused([])
  for i in 0..101 {
    draw(tab, [(F64(100 + i % 25 * 50), F64(150 + i / 25 * 50))])
  }

  for left in reverse 1..=100 {
    tab.press("ctrl+z")
    expect tab.count(css(".bare")) == left
  }

  [(from, to)] = chalk_ends(tab) else panic("there should be one dot")
  expect is_at(from.toward(to, 0.5), 100.0, 150.0) and tab.is_disabled("Undo line")
}

test "clearing the wall asks before it scraps someone's sculpture" {
  tab = open_with_sculpture()
  before = welded(tab)
  tab.click("Clear wall")
  tab.click("Keep it")
  expect welded(tab) == before

  tab.click("Clear wall")
  tab.click("Scrap it")
  expect welded(tab).is_empty() and tab.is_disabled("Clear wall")
  expect tab.texts(css(".tally, .activity"))
    == ["0 pieces · 0%", "The wall is bare. Draw an animal on it."]
}

// A cat that's under way, which someone has made their own by rejecting a piece.
fn open_with_own_cat() -> BrowserTab {
  tab = open_page()
  tab.click("Animals")
  tab.click("Cat")
  reject_one_later(tab)
  tab
}

fn reject_one_later(tab: BrowserTab) {
  wait(8s)
  tab.press_in(css(".sculpture .object:first-child"), "enter")
  expect not welded(tab).is_empty()
}

test "Undo asks before it takes back a whole animal that someone has worked on" {
  tab = open_with_own_cat()
  before = welded(tab)
  tab.press("ctrl+z")
  expect welded(tab).size == before.size
  tab.click("Keep it")
  expect welded(tab) == before and tab.is_disabled("Redo line")

  tab.press("ctrl+z")
  tab.click("Scrap it")
  expect welded(tab).is_empty() and chalk_ends(tab).is_empty()
  tab.click("Redo line")
  expect chalk_ends(tab).size == 12
}

// Both the step before and the step after have a bare wall, so Undo and Redo would both ask.
fn open_between_bare_walls() -> BrowserTab {
  tab = open_with_own_cat()
  tab.click("Clear wall")
  tab.click("Scrap it")
  tab.click("Undo line")
  reject_one_later(tab)
  tab
}

test "no command scraps someone's sculpture unless they say so" {
  tab = open_between_bare_walls()
  before = ids(welded(tab))

  for command in all {
    tab.click(command.label)
    if tab.count(css("dialog")) > 0 { tab.press("escape") }
    expect (command.id, ids(welded(tab))) == (command.id, before)
  }
}

// What's saved, what's in hand, and what can be done next.
fn state_of(tab: BrowserTab) -> (Text?, List<Text>, List<Int>) {
  (
    tab.stored(:local, "sculpture"),
    tab.texts(css("[aria-pressed=true], .activity, .tally")),
    [".chosen", ".lights path", ".trail", "button:disabled"].map(it => tab.count(css(it))),
  )
}

test "declining any question changes nothing, whatever is in hand" {
  set_time_limit(120s)
  tab = open_between_bare_walls()
  tab.click("Pause")
  (tool, is_choosing) = each(("Chalk", true), ("Sponge", false), ("Turn", false), ("Turn", true))
  tab.click(tool)
  if is_choosing {
    point_at(tab, afloat(tab, _ => true)[0])
    click(tab)
  }

  tab.hover("Fair")
  before = state_of(tab)
  expect tab.count(css(".chosen")) == Int(is_choosing)
  for path in ["Clear wall", "Undo line", "Redo line", "Animals, Heron"] {
    for uses_escape in [false, true] {
      for label in path.split_text(", ") { tab.click(label) }
      expect tab.is_visible("Scrap this sculpture?")
      if uses_escape { tab.press("escape") } else { tab.click("Keep it") }
      tab.hover("Fair")
      expect (path, state_of(tab)) == (path, before)
    }
  }
}

fn tool_in_hand(tab: BrowserTab) -> List<Text> { tab.texts(css("header [aria-pressed=true]")) }

test "Turn stays in hand when a question is declined, and Chalk comes when the wall is cleared" {
  set_time_limit(120s)
  tab = open_to_turn(finished(:cat))
  (wrench, tally) = (straight_wrench_in(tab), tab.texts(css(".tally")))
  tab.click("Clear wall")
  tab.click("Keep it")
  expect tool_in_hand(tab) == ["Turn"]
  tab.click("Animals")
  tab.click("Heron")
  tab.press("escape")
  expect tool_in_hand(tab) == ["Turn"]

  click_on(tab, wrench)
  expect is_turned_now(tab, wrench)
  expect tab.texts(css(".tally")) == tally

  tab.click("Clear wall")
  tab.click("Scrap it")
  expect welded(tab).is_empty() and chalk_ends(tab).is_empty() and tool_in_hand(tab) == ["Chalk"]

  tab.click("Turn")
  tab.click("Animals")
  tab.click("Heron")
  expect chalk_ends(tab).size == 6 and tool_in_hand(tab) == ["Chalk"]
}
