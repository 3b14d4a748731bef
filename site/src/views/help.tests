import test_tabs { css, open_tab }
import ../driver { draw }

with test_tabs

test "the wall has notes until someone draws on it" {
  tab = open_tab("/")
  headings = css(".note text:first-child")
  expect tab.texts(headings) == ["Draw anywhere", "Don't like a piece?"]
  tab.click("Clear wall")
  expect tab.texts(headings) == ["Draw an animal here"]
  draw(tab, [(300.0, 300.0), (400.0, 300.0)])
  expect tab.texts(headings) == []
}

test "a sign says that the river's objects can be picked, even once the notes have gone" {
  tab = open_tab("/")
  tab.press_in(css(".sculpture .object:first-child"), "enter")
  expect tab.count(css(".note")) == 0 and tab.is_visible("See one you like? Drag it up to a line")
}

test "the help lists the shortcuts" {
  tab = open_tab("/")
  tab.press("?")
  expect tab.has_text(css("dialog"), "Triple speed")
  expect tab.has_text(css("dialog"), "holds out for 15 seconds")
  expect tab.has_text(css("dialog"), "Drag it from the river to a line")
  expect tab.has_text(css("dialog"), "Choose Turn, and click a welded piece")
  tab.click("Got it")
  expect tab.count(css("dialog")) == 0
}

test "nothing says to draw or reject while Turn is in hand" {
  tab = open_tab("/")
  tab.resize(360, 740)
  expect tab.count(css(".note")) == 2 and tab.has_text(css(".hint"), "to send it back")
  tab.press("t")
  expect tab.count(css(".note")) == 0 and tab.has_text(css(".hint"), "Tap a piece to turn it")
}
