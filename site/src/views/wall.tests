import test_tabs { css }
import ../driver {
  chalk_ends, click, draw, ids, is_at, open_page, open_paused, open_with_sculpture, places_of,
  point_at, seeds, stage, status, wait_until_built, welded, welds,
}
import ../rules/geometry { Point }
import ../rules/samples { last_plug, middle_plug, three_plugs, welded_row }

with test_tabs

test "a click sends a piece back to the river, and others take its place" {
  tab = open_with_sculpture()
  before = welded(tab)
  rejected = before[1]
  expect tab.texts(css(".tally")) == ["{before.size} pieces · 100%"]
  expect tab.texts(css(".activity")) == ["All welded. Click any piece that looks wrong."]

  point_at(tab, rejected)
  expect tab.texts(css(".activity")) == ["Click to send this {rejected.scrap.kind.noun} back."]
  click(tab)
  expect places_of(tab, rejected.id) == [1, 0, 0]
  expect tab.texts(css(".tally"))
    == ["{before.size - 1} pieces · {100 - 2 * rejected.scrap.steps()}%"]
  [(from, to)] = chalk_ends(tab) else panic("there should be one stretch")
  expect from.x.is_near(500.0 + 8.0 * F64(before[0].scrap.steps()), 1.0)
  expect (to.x - from.x).is_near(8.0 * F64(rejected.scrap.steps()), 1.0)

  wait_until_built(tab)
  after = ids(welded(tab))
  expect ids(before).filter(id => not after.has(id)) == [rejected.id]
}

test "a click on the crane's rail doesn't reject a piece at the top of the wall" {
  tab = open_page()
  draw(tab, [(500.0, 90.0), (700.0, 90.0)])
  wait_until_built(tab)
  before = ids(welded(tab))
  draw(tab, [(600.0, 10.0)])
  expect ids(welded(tab)) == before
}

test "a line can begin on a piece without rejecting it" {
  tab = open_with_sculpture()
  before = welded(tab)
  draw(tab, [(700.0, 300.0), (700.0, 450.0)])
  expect welded(tab) == before and chalk_ends(tab).size == 1
}

test "a piece can be rejected from the keyboard" {
  tab = open_with_sculpture()
  id = welded(tab)[0].id
  tab.press_in(css(".object[data-id='{id}']"), each("enter", "space"))
  expect places_of(tab, id) == [1, 0, 0]
}

test "with Sponge in hand, Enter on a piece rejects just that, and leaves its line" {
  tab = open_paused([welded_row(three_plugs)])
  tab.click("Sponge")
  expect status(tab) == "Click a line to rub it out, metal and all."
  tab.press_in(css(".sculpture .object:first-child"), "enter")
  expect seeds(tab) == [middle_plug, last_plug]
  expect chalk_ends(tab) == [(Point(100.0, 200.0), Point(156.0, 200.0))]
}

test "a tap on the bare wall makes an eye" {
  tab = open_page()
  draw(tab, [(700.0, 200.0)])
  wait_until_built(tab)
  [eye] = welded(tab) else panic("there should be one piece")
  expect eye.scrap.kind is :nut | :cog
  expect is_at(eye.pose.at, 700.0, 200.0)
  expect tab.count(css(".welds circle")) == 0
}

test "a finger needn't be as exact as a mouse" {
  tab = open_with_sculpture()
  last = welded(tab).last() else panic("nothing was welded")
  tab.finger_down(stage, 921.0, 300.0)
  tab.finger_move(stage, 921.0, 311.0)
  tab.finger_up()
  expect places_of(tab, last.id) == [1, 0, 0]
}

test "a weld covers each end of every piece that's longer than a nut" {
  tab = test_tabs.open_tab("/")
  blobs = welds(tab)
  for piece in welded(tab).filter(it => it.scrap.steps() > 1) {
    for end in [piece.spine()[0], piece.spine()[piece.scrap.steps()]] {
      expect blobs.any(blob => blob.distance_to(end) < 4.1)
    }
  }
}
