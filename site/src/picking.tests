import random
import test_tabs { BrowserTab, becomes_true, css, open_tab, wait }
import ./driver {
  Seen, afloat, chalk_ends, click, drag_to, draw, finger_tap, ghost_span, hold_at, is_at,
  is_can_of_five, marked_seeds, moving_parts, open_page, open_phone, open_window,
  open_with_row_and_can, pause_for, places_of, point_along, point_at, pose_now, pose_of,
  position_of, put_up, saved_lines, see, seeds, stage, status, steer, wait_until_built, welded,
}
import ./rules/geometry { Point }
import ./rules/keepsake { KeptLine }
import ./rules/samples {
  finished, first_plug, last_plug, middle_plug, starting_at, three_plugs, welded_alone,
  welded_mudguard, welded_row,
}
import ./views/svg

with test_tabs

fn wait_for_lift(tab: BrowserTab) -> Seen {
  expect becomes_true(5s, () => tab.count(css(".crane .object")) == 1)
  see(tab, ".crane .object")
}

test "a can that's dragged to a bare line is lifted first, and welded where its ghost was" {
  set_time_limit(120s)
  tab = open_page()
  can = pause_for(tab, [], is_can_of_five)
  draw(tab, [(100.0, 200.0), (260.0, 200.0)])
  tab.click(each("Chalk", "Sponge"))
  hold_at(tab, can, 9.5)
  expect ghost_span(tab, ".trial", can) == (7.0, 12.0) and status(tab) == "This can would go here."
  expect tab.count(css(".lights path")) == 1 and tab.count(css(".trail, .doomed")) == 0
  expect pose_now(tab, can) == can.pose
  shown = pose_of(tab, ".trial .ghost")

  tab.pointer_up()
  expect pose_of(tab, ".pick .ghost") == shown and tab.count(css(".trial, .lights path")) == 0
  expect chalk_ends(tab).size == 1 and places_of(tab, can.id) == [1, 0, 0]
  tab.click("Pause")
  expect wait_for_lift(tab).id == can.id and places_of(tab, can.id) == [0, 1, 0]
  wait_until_built(tab)
  expect pose_now(tab, can) == shown and places_of(tab, can.id) == [0, 0, 1]
  expect tab.count(css(".pick")) == 0
}

test "a marked piece stays while the can is on the magnet, and falls as it's welded" {
  set_time_limit(120s)
  (tab, can) = open_with_row_and_can()
  hold_at(tab, can, 7.5)
  expect ghost_span(tab, ".trial", can) == (7.0, 12.0) and marked_seeds(tab) == [middle_plug]
  expect tab.count(css(".aimed")) == 0
  tab.pointer_up()
  tab.click("Pause")
  expect wait_for_lift(tab).id == can.id
    and seeds(tab) == three_plugs
    and marked_seeds(tab) == [middle_plug]

  expect becomes_true(5s, () => tab.count(css(".crane .object")) == 0)
  expect seeds(tab) == [first_plug, can.scrap.seed, last_plug]
    and tab.count(css(".spent[data-seed='{middle_plug}']")) == 1
  wait_until_built(tab)
  expect welded(tab).map(piece => piece.scrap.steps()) == [7, 5, 1, 7]
}

test "a bolt that has to lie across two pieces marks both" {
  set_time_limit(120s)
  tab = open_page()
  bolt = pause_for(tab, [welded_row(three_plugs)], it => it.kind == :bolt and it.steps() == 7)
  drag_to(tab, bolt, 7.5)
  expect ghost_span(tab, ".pick", bolt) == (4.0, 11.0)
    and marked_seeds(tab) == [first_plug, middle_plug]
}

test "a click on a moored can cancels its pick, and it drifts on" {
  set_time_limit(120s)
  (tab, can) = open_with_row_and_can()
  drag_to(tab, can, 7.5)
  point_at(tab, can)
  expect status(tab) == "Click to let this can drift on."
  click(tab)
  expect tab.count(css(".pick, .moored, .chosen")) == 0 and pose_now(tab, can) == can.pose
  tab.click("Pause")
  wait(1s)
  expect pose_now(tab, can).at.x > can.pose.at.x + 20.0
  wait(5s)
  expect seeds(tab) == three_plugs
}

test "a moored can that's dragged keeps its pick, unless it's let go on another ghost" {
  set_time_limit(120s)
  (tab, can) = open_with_row_and_can()
  drag_to(tab, can, 7.5)
  drag_to(tab, can, 60.0)
  expect ghost_span(tab, ".pick", can) == (7.0, 12.0)
  drag_to(tab, can, 2.5)
  expect ghost_span(tab, ".pick", can) == (0.0, 5.0) and marked_seeds(tab) == [first_plug]
}

test "holding a horseshoe where it doesn't fit stops the clock, and changes nothing" {
  set_time_limit(120s)
  tab = open_page()
  tab.click("Loose")
  _ = pause_for(tab, [welded_row(three_plugs), welded_mudguard()], it => it.kind == :horseshoe)
  tab.press_in("Reject the mudguard", "enter")
  tab.click("Pause")
  wait(5s)
  horseshoe = afloat(tab, it => it.kind == :horseshoe)[0]
  (before, chalk) = (moving_parts(tab), chalk_ends(tab))

  hold_at(tab, horseshoe, 9.5)
  expect status(tab) == "This horseshoe doesn't fit here." and tab.count(css(".trial")) == 0
  wait(20s)
  tab.pointer_up()
  expect moving_parts(tab) == before and chalk_ends(tab) == chalk and seeds(tab) == three_plugs
  tab.hover("Pause")
  wait(9.6s)
  expect status(tab) == "Holding out for a better piece…"
  wait(1.2s)
  expect status(tab) != "Holding out for a better piece…"
}

test "a rejected nut can't be chosen, but another nut for the eye is welded without a wait" {
  set_time_limit(120s)
  tab = open_page()
  nut = pause_for(tab, [welded_row([samples.nut])], it => it.kind == :nut)
  point_along(tab, 0.5)
  click(tab)
  drag_to(tab, nut, 0.5)
  tab.click("Pause")
  wait(3s)
  expect seeds(tab) == [nut.scrap.seed]

  tab.click("Pause")
  rejected = see(tab, ".spent")
  hold_at(tab, rejected, 0.5)
  expect tab.count(css(".spent.chosen, .trial[data-id='{rejected.id}']")) == 0
}

test "an object that's clicked waits for a click on a line, which rejects nothing" {
  set_time_limit(120s)
  (tab, can) = open_with_row_and_can()
  tab.click("Pause")
  point_at(tab, can)
  expect status(tab) == "Drag this can to a line, or click it."
  click(tab)
  wait(5s)
  expect pose_now(tab, can) == can.pose and status(tab) == "Choose a line for this can."

  point_along(tab, 7.5)
  expect ghost_span(tab, ".trial", can) == (7.0, 12.0)
  click(tab)
  expect ghost_span(tab, ".pick", can) == (7.0, 12.0) and seeds(tab) == three_plugs
}

type Ending = escape | on_bare_wall | on_itself | other_tool

test "a choice that's given up changes nothing, and the river runs again" {
  set_time_limit(120s)
  (tab, can) = open_with_row_and_can()
  saved = tab.stored(:local, "sculpture")
  for ending in Ending.all {
    for is_dragged in [false, true] {
      point_at(tab, can)
      tab.pointer_down()
      if not is_dragged { tab.pointer_up() }
      point_along(tab, 7.5)
      wait(600ms)
      expect tab.count(css(".trial")) == 1
      match ending {
        :escape => tab.press("escape")
        :on_bare_wall => tab.point_at(stage, 700.0, 400.0)
        :on_itself => point_at(tab, can)
        :other_tool => tab.press("c")
      }

      if is_dragged { tab.pointer_up() } else if ending is :on_bare_wall | :on_itself { click(tab) }
      wait(600ms)
      expect (ending, tab.count(css(".chosen, .trial, .pick, .lights path"))) == (ending, 0)
      expect tab.stored(:local, "sculpture") == saved
    }
  }

  tab.click("Pause")
  wait(1s)
  expect pose_now(tab, can) != can.pose
}

fn tap_or_key(tab: BrowserTab, at: Point, is_phone: Bool) {
  if is_phone {
    finger_tap(tab, at)
  } else {
    steer(tab, at)
    tab.press("enter")
  }
}

// Pauses once two nuts or two cogs of one color are in the picture.
fn pause_for_pair(tab: BrowserTab) -> List<Seen> {
  for _ in 0..40 {
    small = afloat(tab, it => it.steps() == 1)
    for one in small {
      alike =
        small.filter(it => (it.scrap.kind, it.scrap.finish) == (one.scrap.kind, one.scrap.finish))
      if alike.size < 2 { continue }
      tab.press("p")
      return alike[..2]
    }

    wait(15s)
  }

  panic("no pair floated by")
}

test "a cat gets matching eyes with only the keyboard, or with only taps on a phone" {
  set_time_limit(5m)
  is_phone = each(false, true)
  tab = if is_phone { open_phone() } else { open_page() }
  put_up(tab, finished(:cat))
  eyes = [Point(606.0, 206.0), Point(684.0, 206.0)]
  others = welded(tab).filter(it => not eyes.any(eye => eye.distance_to(it.pose.at) < 1.0))
  pair = pause_for_pair(tab)
  if not is_phone { tab.focus(stage) }
  for i, eye in eyes {
    tap_or_key(tab, pair[i].pose.at, is_phone)
    tap_or_key(tab, eye + Point(3.0, 9.0), is_phone)
  }

  tab.press("p")
  wait(6s)
  tab.reload()
  expect seeds(tab).sorted() == (others + pair).map(it => it.scrap.seed).sorted()
  expect chalk_ends(tab).is_empty()
  tab.click("Unveil")
  tab.click("Download picture")
  for i, eye in eyes {
    pose = pose_of(tab, ".sculpture .object[data-seed='{pair[i].scrap.seed}']")
    expect is_at(pose.at, eye.x, eye.y) and tab.downloads()[0].text().contains(svg.transform(pose))
  }
}

test "a finger that taps where its object doesn't fit is told so for a while" {
  set_time_limit(120s)
  tab = open_phone()
  line = KeptLine { points: [(700.0, 300.0), (708.0, 300.0)], pieces: [] }
  can = pause_for(tab, [line], it => it.kind == :can)
  tap_or_key(tab, can.pose.at, true)
  tap_or_key(tab, Point(704.0, 324.0), true)
  expect status(tab) == "This can doesn't fit here." and chalk_ends(tab).size == 1
  wait(3.2s)
  expect status(tab) == "Choose a line for this can."
}

type Way = finger | mouse | keys

// This waits first, so that it's never the second half of a double tap.
fn tap_by(tab: BrowserTab, way: Way, at: Point) {
  wait(1s)
  if way != :mouse { return tap_or_key(tab, at, way == :finger) }
  tab.point_at(stage, at.x, at.y)
  click(tab)
}

// The plugs run from (600, 450) to (760, 450), below a bare curve that's just the horseshoe's
// shape.
fn open_with_horseshoe(way: Way) -> (BrowserTab, Seen, Point) {
  tab = if way == :finger { open_phone() } else { open_page() }
  seed = pause_for(tab, [], it => it.kind == :horseshoe).scrap.seed
  curve = KeptLine { ..welded_alone(seed), pieces: [] }
  put_up(tab, [starting_at(welded_row(three_plugs), 600.0, 450.0), curve])
  if way == :keys { tab.focus(stage) }
  (x, y) = curve.points[curve.points.size / 2]
  (tab, see(tab, ".river .object[data-seed='{seed}']"), Point(x, y))
}

test "a horseshoe stays chosen where it doesn't fit, and can then be picked where it does" {
  set_time_limit(120s)
  way = each(Way.finger, Way.mouse, Way.keys)
  (tab, horseshoe, on_curve) = open_with_horseshoe(way)
  tap_by(tab, way, horseshoe.grip())
  for x in [630.0, 730.0] {
    tap_by(tab, way, Point(x, 450.0))
    expect status(tab) == "This horseshoe doesn't fit here." and seeds(tab) == three_plugs
    expect tab.count(css(".chosen")) == 1 and tab.count(css(".lights path")) == 1
  }

  wait(4s)
  expect see(tab, ".chosen") == horseshoe
  tap_by(tab, way, on_curve)
  expect tab.count(css(".pick[data-id='{horseshoe.id}']")) == 1 and tab.count(css(".chosen")) == 0
  expect is_at(pose_of(tab, ".pick .ghost").at, 700.0, 300.0) and seeds(tab) == three_plugs
}

test "a horseshoe that didn't fit is put down by a tap away from any line" {
  set_time_limit(120s)
  (tab, horseshoe, _) = open_with_horseshoe(:finger)
  for at in [horseshoe.grip(), Point(630.0, 450.0), Point(950.0, 150.0)] {
    tap_by(tab, :finger, at)
  }

  expect tab.count(css(".chosen")) == 0 and chalk_ends(tab).size == 1
  expect status(tab) == "The river and the crane are paused."
  tap_by(tab, :finger, Point(630.0, 450.0))
  expect seeds(tab) == three_plugs[1..]
}

test "no press draws, rejects, turns or rubs out while places are tried, and the river stays still" {
  set_time_limit(120s)
  (tab, horseshoe, _) = open_with_horseshoe(:finger)
  tab.press(each("c", "s", "t"))
  tap_by(tab, :finger, horseshoe.grip())
  tab.press("p")
  (lines, still) = (saved_lines(tab), moving_parts(tab))

  // Each is within a finger's reach of the plugs. Some are quick, and some slip too far to be taps.
  var rng = random.new(1)
  for _ in 0..16 {
    wait(Duration.from_ms(rng.below(1000)))
    (x, y) = (600.0 + 120.0 * rng.float(), 425.0 + 50.0 * rng.float())
    tab.finger_down(stage, x, y)
    if rng.chance(0.5) { tab.finger_move(stage, x + 40.0 * rng.float(), y) }
    tab.finger_up()
    expect saved_lines(tab) == lines and moving_parts(tab) == still
    expect see(tab, ".chosen") == horseshoe and status(tab) == "This horseshoe doesn't fit here."
  }
}

test "the other ways of putting an object down still work after it didn't fit" {
  set_time_limit(120s)
  (tab, horseshoe, _) = open_with_horseshoe(:finger)
  lines = saved_lines(tab)
  for ending in Ending.all {
    for at in [horseshoe.grip(), Point(630.0, 450.0)] { tap_by(tab, :finger, at) }
    expect tab.count(css(".chosen")) == 1
    match ending {
      :escape => tab.press("escape")
      :on_bare_wall => tap_by(tab, :finger, Point(950.0, 150.0))
      :on_itself => tap_by(tab, :finger, horseshoe.grip())
      :other_tool => tab.press("c")
    }

    expect (ending, status(tab)) == (ending, "The river and the crane are paused.")
    expect tab.count(css(".chosen")) == 0 and saved_lines(tab) == lines
  }

  tab.finger_down(stage, horseshoe.grip().x, horseshoe.grip().y)
  expect status(tab) == "Choose a line for this horseshoe."
  tab.finger_move(stage, 630.0, 450.0)
  tab.finger_up()
  expect tab.count(css(".chosen")) == 0 and saved_lines(tab) == lines
}

test "the keys neither draw nor reject while choosing, and a line still keeps out of the river" {
  set_time_limit(120s)
  (tab, can) = open_with_row_and_can()
  tab.focus(stage)
  steer(tab, can.pose.at)
  for key in [
    "space", "enter", "shift+up", "shift+up", "shift+up", "shift+up", "shift+up", "space", "up",
  ] {
    tab.press(key)
  }

  tab.press_in(css(".sculpture .object:first-child"), "enter")
  tab.press_in(stage, "shift+up")
  tab.press("enter")
  expect seeds(tab) == three_plugs and chalk_ends(tab).is_empty() and tab.count(css(".chosen")) == 0

  tab.press("space")
  for _ in 0..10 { tab.press("shift+down") }
  expect position_of(tab, ".cursor").y == 534.0
}

test "the marked piece stays if the can is lost to a reload or to another window" {
  set_time_limit(120s)
  other = open_window()
  (tab, can) = open_with_row_and_can()
  drag_to(tab, can, 7.5)
  is_lifted = each(false, true)
  if is_lifted {
    tab.click("Pause")
    expect wait_for_lift(tab).id == can.id
  }

  if each(false, true) { tab.reload() } else { other.click("Chalk") }
  expect tab.count(css(".pick, .moored, .crane .object")) == 0
  tab.press("x")
  wait(5s)
  expect seeds(tab) == three_plugs and seeds(other) == three_plugs
}

test "the crane's move ends a drag, which then draws nothing, and a press that brings it back chooses" {
  set_time_limit(120s)
  (tab, can) = open_with_row_and_can()
  hold_at(tab, can, 7.5)
  _ = open_tab("/")
  expect tab.count(css(".chosen, .trial")) == 0
  tab.point_at(stage, 400.0, 400.0)
  tab.pointer_up()
  expect tab.count(css(".pick")) == 0 and chalk_ends(tab).is_empty()

  _ = open_tab("/")
  drag_to(tab, can, 7.5)
  expect ghost_span(tab, ".pick", can) == (7.0, 12.0)
}
