import test_tabs { BrowserTab, becomes_true, css, open_tab, wait }
import ./driver {
  Seen, chalk_ends, click, click_on, drag_to, draw, has_swapped_ends, head, ids, is_at,
  is_can_of_five, marked_seeds, open_page, open_paused, open_to_turn, open_window,
  open_with_sculpture, pause_for, places_of, point_at, pose_of, put_up, see, stage, status, steer,
  tail, wait_until_built, welded, welds,
}
import ./rules/geometry { Point, Pose }
import ./rules/samples {
  bolt, curved_wrench, finished, other_short_can, short_can, straight_wrench, tight_hook,
  welded_alone, welded_row,
}
import ./views/svg

with test_tabs

// Chalk

test "a tap on the bare wall makes an eye" {
  tab = open_page()
  draw(tab, [(700.0, 200.0)])
  wait_until_built(tab)
  [eye] = welded(tab) else panic("there should be one piece")
  expect eye.scrap.kind is :nut | :cog
  expect is_at(eye.pose.at, 700.0, 200.0)
  expect tab.count(css(".welds circle")) == 0
}

test "a click sends a piece back to the river, and others take its place" {
  tab = open_with_sculpture()
  before = welded(tab)
  rejected = before[1]
  expect tab.texts(css(".tally")) == ["{before.size} pieces · 100%"]
  expect tab.texts(css(".activity")) == ["All welded. Click any piece that looks wrong."]

  point_at(tab, rejected)
  expect tab.texts(css(".activity")) == ["Click to send this {rejected.scrap.kind.noun} back."]
  click(tab)
  expect places_of(tab, rejected.id) == [1, 0, 0]
  expect tab.texts(css(".tally"))
    == ["{before.size - 1} pieces · {100 - 2 * rejected.scrap.steps()}%"]
  [(from, to)] = chalk_ends(tab) else panic("there should be one stretch")
  expect from.x.is_near(500.0 + 8.0 * F64(before[0].scrap.steps()), 1.0)
  expect (to.x - from.x).is_near(8.0 * F64(rejected.scrap.steps()), 1.0)

  wait_until_built(tab)
  after = ids(welded(tab))
  expect ids(before).filter(id => not after.has(id)) == [rejected.id]
}

test "a click on the crane's rail doesn't reject a piece at the top of the wall" {
  tab = open_page()
  draw(tab, [(500.0, 90.0), (700.0, 90.0)])
  wait_until_built(tab)
  before = ids(welded(tab))
  draw(tab, [(600.0, 10.0)])
  expect ids(welded(tab)) == before
}

test "a line can begin on a piece without rejecting it" {
  tab = open_with_sculpture()
  before = welded(tab)
  draw(tab, [(700.0, 300.0), (700.0, 450.0)])
  expect welded(tab) == before and chalk_ends(tab).size == 1
}

test "a line stops at the foot of the wall, and can't begin in the river" {
  tab = open_page()
  draw(tab, [(700.0, 700.0), (700.0, 300.0)])
  expect chalk_ends(tab).is_empty()
  draw(tab, [(300.0, 300.0), (300.0, 700.0)])
  expect is_at(chalk_ends(tab)[0].1, 300.0, 534.0)
}

test "a tap or a drag in the sky leaves no chalk, and nothing to undo" {
  tab = open_page()
  tab.reload()
  draw(tab, [(700.0, 30.0)])
  draw(tab, [(200.0, 30.0), (500.0, 40.0)])
  expect chalk_ends(tab).is_empty() and tab.is_disabled("Undo line")

  draw(tab, [(700.0, 30.0), (700.0, 300.0)])
  [(from, to)] = chalk_ends(tab) else panic("there should be one line")
  expect is_at(from, 700.0, 84.0) and is_at(to, 700.0, 300.0)
}

// Walks the path in small steps. The wall is painted right across the scene, from 62 down to 544.
fn walks_on_wall(path: [(F64, F64)]) -> Bool {
  points = path.map(((x, y)) => Point(x, y))
  for i, point in points {
    for n in 0..=1000 {
      at = points[max(i - 1, 0)].toward(point, F64(n) / 1000.0)
      if 0.0 <= at.x <= 1400.0 and 62.0 <= at.y <= 544.0 { return true }
    }
  }

  false
}

test "a press shows and leaves chalk just when it has touched the painted wall" {
  set_time_limit(120s)
  tab = open_page()
  tab.reload()
  tab.click("Pause")
  start = each((700.0, 30.0), (20.0, 57.0), (700.0, 67.0), (700.0, 539.0), (1380.0, 549.0))
  onward: List<List<(F64, F64)>> = [
    [],
    [(1200.0, 20.0)],
    [(200.0, 700.0)],
    [(-20.0, 62.0)],
    [(-20.0, 300.0)],
    [(1420.0, 540.0)],
    [(-20.0, 20.0), (-20.0, 600.0), (300.0, 600.0)],
  ]
  for rest in onward {
    path = [start] + rest
    for i, (x, y) in path {
      tab.point_at(stage, x, y)
      if i == 0 { tab.pointer_down() }
    }

    has_touched = walks_on_wall(path)
    expect (path, tab.count(css(".trail"))) == (path, Int(has_touched and path.size > 1))
    tab.pointer_up()
    expect (path, chalk_ends(tab).size) == (path, Int(has_touched))
    if has_touched { tab.click("Undo line") }
    expect tab.is_disabled("Undo line")
  }
}

test "a line that would use too much chalk is refused" {
  tab = open_page()
  draw(tab, List.filled_by(18, i => (F64(50 + i % 2 * 1300), F64(100 + i * 20))))
  expect tab.is_visible("There isn't enough chalk left for that line.")
  expect chalk_ends(tab).is_empty()
}

// Sponge

test "the sponge drops a line's pieces in the river, and Undo brings back its chalk" {
  tab = open_with_sculpture()
  before = welded(tab)
  tab.click("Sponge")
  draw(tab, [(700.0, 150.0), (700.0, 250.0)])
  expect welded(tab) == before and chalk_ends(tab).is_empty()

  draw(tab, [(700.0, 250.0), (700.0, 350.0)])
  expect before.all(piece => places_of(tab, piece.id) == [1, 0, 0])
  tab.click("Undo line")
  expect welded(tab).is_empty() and is_at(chalk_ends(tab)[0].1, 900.0, 300.0)
}

test "a wipe rubs out just the first line that it touches" {
  tab = open_paused([])
  for y in [200.0, 300.0] { draw(tab, [(300.0, y), (700.0, y)]) }
  tab.click("Sponge")
  (from, to, spared) = each((400.0, 120.0, 200.0), (120.0, 400.0, 300.0))
  draw(tab, [(500.0, from), (500.0, to)])
  [(left, right)] = chalk_ends(tab) else panic("there should be one line")
  expect is_at(left, 300.0, spared) and is_at(right, 700.0, spared)
}

// Turn

test "a click swaps a bolt's ends and changes nothing else, and another swaps them back" {
  tab = open_to_turn([welded_row([short_can, bolt, other_short_can])])
  (before, blobs, saved) = (welded(tab), welds(tab), tab.stored(:local, "sculpture"))
  expect is_at(head(before[1]), 132.0, 200.0)
  expect status(tab) == "Click a piece to turn it end for end."

  point_at(tab, before[1])
  expect status(tab) == "Click to turn this bolt end for end."
  expect see(tab, ".turnable") == before[1] and tab.count(css(".aimed, .doomed, .mark")) == 0
  click(tab)
  after = welded(tab)
  expect is_at(head(after[1]), 188.0, 200.0) and has_swapped_ends(after[1], before[1])
  expect [after[0], after[2]] == [before[0], before[2]] and welds(tab) == blobs
  expect tab.count(css(".spent")) == 0 and tab.texts(css(".tally")) == ["3 pieces · 100%"]
  expect tab.is_disabled("Undo line")

  click_on(tab, after[1])
  expect welded(tab) == before and tab.stored(:local, "sculpture") == saved
}

test "a curved wrench that's turned while paused still bulges upward" {
  tab = open_to_turn([welded_alone(curved_wrench)])
  if head(welded(tab)[0]).x > 700.0 { click_on(tab, welded(tab)[0]) }
  before = welded(tab)[0]
  tab.click("Pause")
  click_on(tab, before)
  after = welded(tab)[0]
  expect head(before).x < 700.0 < head(after).x and has_swapped_ends(after, before)
  expect [before, after].all(it => it.spine()[7].y < min(head(it).y, tail(it).y) - 7.0)
}

test "a hook that wouldn't fit the other way round isn't lit or turned, and the status says why" {
  tab = open_to_turn([welded_alone(tight_hook)])
  hook = welded(tab)[0]
  point_at(tab, hook)
  expect status(tab) == "This hook won't fit the other way round."
  expect tab.count(css(".turnable, .aimed")) == 0
  click(tab)
  tab.hover("Pause")
  expect welded(tab) == [hook] and status(tab) == "This hook won't fit the other way round."
  wait(3.2s)
  expect status(tab) == "Click a piece to turn it end for end."
}

test "Turn does nothing to the load, bare chalk or the empty wall, and a drag draws nothing" {
  set_time_limit(120s)
  tab = open_page()
  put_up(tab, [welded_row([short_can, bolt, other_short_can])])
  draw(tab, [(600.0, 150.0), (1000.0, 150.0)])
  expect becomes_true(
    9s,
    () => tab.count(css(".crane .object")) == 1 and pose_of(tab, ".crane .object").at.y < 480.0,
  )
  tab.press("p")
  tab.press("t")
  (before, chalk, load) = (welded(tab), chalk_ends(tab), see(tab, ".crane .object"))
  click_on(tab, load)
  expect status(tab) == "The crane's load can't be turned."
  for spot in [(990.0, 150.0), (1200.0, 400.0)] {
    wait(3.2s)
    draw(tab, [spot])
    expect status(tab) == "There's no welded piece here to turn."
  }

  point_at(tab, before[0])
  expect status(tab) == "Click to turn this can end for end."
  draw(tab, [(160.0, 200.0), (800.0, 150.0), (1200.0, 400.0)])
  expect welded(tab) == before and chalk_ends(tab) == chalk and see(tab, ".crane .object") == load

  tab.press("p")
  wait_until_built(tab)
  expect welded(tab)[..3] == before and places_of(tab, load.id) == [0, 0, 1]
}

test "a marked wrench can be turned under a can's ghost, and still falls as the can is welded" {
  set_time_limit(120s)
  tab = open_page()
  tab.click("Turn")
  can = pause_for(tab, [welded_row([straight_wrench])], is_can_of_five)
  wrench = welded(tab)[0]
  drag_to(tab, can, 6.5)
  ghost = pose_of(tab, ".pick .ghost")
  expect welded(tab) == [wrench] and marked_seeds(tab) == [straight_wrench]

  click_on(tab, wrench)
  expect has_swapped_ends(welded(tab)[0], wrench) and marked_seeds(tab) == [straight_wrench]
  expect pose_of(tab, ".pick .ghost") == ghost
  tab.click("Pause")
  expect becomes_true(5s, () => places_of(tab, can.id) == [0, 0, 1])
  expect welded(tab) == [Seen { ..can, pose: ghost }]
  expect places_of(tab, wrench.id) == [1, 0, 0]
}

test "Enter turns the piece under the cursor, even after Space was pressed elsewhere" {
  tab = open_to_turn([welded_alone(curved_wrench)])
  before = welded(tab)[0]
  tab.focus(stage)
  steer(tab, Point(700.0, 400.0))
  tab.press("space")
  steer(tab, Point(700.0, 300.0))
  expect status(tab) == "Click to turn this wrench end for end." and tab.count(css(".trail")) == 0
  tab.press("enter")
  expect has_swapped_ends(welded(tab)[0], before) and chalk_ends(tab).is_empty()
}

test "a whisker that's turned points outward on the plinth and in the picture" {
  set_time_limit(120s)
  tab = open_to_turn(finished(:cat))
  nose = Point(645.0, 246.0)
  whisker = welded(tab).first_where(
    it => it.scrap.kind == :wrench
      and head(it).distance_to(nose) < 70.0
      and tail(it).distance_to(nose) > 140.0
      and tail(it).y < 290.0
  ) else panic("no whisker has its jaw in a cheek")
  tab.click("Unveil")
  materials = tab.texts(css(".materials"))
  tab.click("Back to the river")

  click_on(tab, whisker)
  turned = see(tab, ".sculpture .object[data-id='{whisker.id}']")
  expect head(turned).distance_to(nose) > 140.0
  tab.click("Unveil")
  tab.click("Download picture")
  expect tab.texts(css(".materials")) == materials
  for (piece, is_shown) in [(turned, true), (whisker, false)] {
    transform = svg.transform(piece.pose)
    expect tab.count(css(".exhibit .piece[transform='{transform}']")) == Int(is_shown)
    expect tab.downloads()[0].text().contains(transform) == is_shown
  }
}

fn looks(tab: BrowserTab) -> List<(Int, Pose)> { welded(tab).map(it => (it.scrap.seed, it.pose)) }

test "a turn that brings the crane over shows in both windows, and outlasts a reload" {
  set_time_limit(120s)
  first = open_to_turn([welded_row([short_can, bolt, other_short_can])])
  second = open_window()
  (before, as_welded) = (welded(first), looks(first))
  click_on(first, before[1])
  wait(1s)
  expect has_swapped_ends(welded(first)[1], before[1]) and looks(second) == looks(first)

  second.reload()
  expect has_swapped_ends(welded(second)[1], before[1])
  second.click("Fussy")
  second.press("t")
  second.press_in("Turn the bolt", "enter")
  expect looks(first) == as_welded and looks(second) == as_welded
}

test "turning a piece of the opening fish makes it someone's work, which is kept" {
  tab = open_tab("/")
  tab.press("t")
  before = looks(tab)
  straight = welded(tab).first_where(it => it.scrap.kind.form == :straight) else panic("none is")
  tab.press_in(css(".sculpture .object[data-id='{straight.id}']"), "enter")
  turned = looks(tab)
  tab.reload()
  expect turned != before and looks(tab) == turned
}
