import ./animals { Animal }
import ./fit { Fit, best_fit }
import ./ghost { ghost_at, marked_by }
import ./keepsake { Keepsake, KeptLine }
import ./pointing { Aim }
import ./samples {
  bolt, can, finishes, first_plug, is_finished, level_line, middle_plug, nut, other_can, other_nut,
  short_wrench, straight_wrench, three_plugs, two_cans, welded_mudguard, welded_row,
}
import ./scrap { Kind, Scrap }

fn run(edit works: Works, seconds: Int) {
  for _ in 0..seconds * 5 { works.advance(0.2) }
}

fn welded(works: Works) -> List<(Int, Fit)> {
  var pieces = List<(Int, Fit)>()
  for id, object in works.yard.objects {
    if object.place is :sculpture(fit) { pieces.push((id, fit)) }
  }

  pieces
}

fn scribble(corners: [(i8, i8)]) -> Line {
  Line.along(corners.map(((x, y)) => Point(700.0 + F64(x), 300.0 + F64(y))))
}

test "any scribble ends up as metal from end to end" (seed: u8, corners: [(i8, i8); 5]) {
  var works = Works(seed)
  line = scribble(corners)
  works.redraw([line])
  expect finishes(edit works)
  expect welded(works).sum(((_, fit)) => fit.stretch.steps()) == line.steps()
}

test "a line that doubles back on itself is finished too" {
  var works = Works(0)
  works.set_tolerance(each(Tolerance.fussy, Tolerance.fair))
  works.redraw([scribble([(0, 0), (i8(each(5..30)), 9), (0, 0)])])
  expect finishes(edit works)
}

test "a stretch with no match stays as chalk until one arrives" {
  var works = Works(1)
  for id in works.yard.objects.keys() { works.yard.wash_away(id) }
  works.redraw([level_line(1)])
  expect works.plan.is_empty() and works.unmatched == works.yard.gaps()
  run(edit works, 1)
  expect welded(works).is_empty() and works.crane.duty == :waiting
  expect finishes(edit works)
}

test "a rejected piece floats away, and just its stretch is refitted" {
  var works = Works(2)
  works.redraw([level_line(50)])
  expect finishes(edit works)
  before = welded(works)
  (id, fit) = before[1]

  works.reject(id)
  works.reject(id)
  expect works.yard.gaps() == [fit.stretch]
  expect finishes(edit works)
  expect before.filter(piece => not welded(works).has(piece)) == [(id, fit)]
  run(edit works, 20)
  expect not works.yard.objects.has(id)
}

test "the line that was drawn last is seen to first" {
  var works = Works(3)
  works.redraw([level_line(20)])
  works.redraw([level_line(20), level_line(60)])
  expect works.plan[0].fit.stretch.line == works.yard.lines.keys()[1]
}

test "a rejected stretch is seen to before a newer line, once there's a piece that it would take" {
  var works = Works(3)
  works.redraw([level_line(20)])
  expect finishes(edit works)
  works.redraw([level_line(20), level_line(60)])
  (id, fit) = welded(works)[0]
  works.reject(id)
  expect works.unmatched.has(fit.stretch) and works.plan[0].fit.stretch.line != fit.stretch.line

  if each(true, false) {
    afloat = Drift { lane: river.lanes[0], x: 700.0, since: works.now }
    _ = works.yard.launch(samples.bar(fit.stretch.steps()), afloat)
  } else {
    works.holdouts = []
  }

  works.replan()
  expect works.plan[0].fit.stretch.overlaps(fit.stretch)
}

test "a plan for several lines names each object once, and uses the chosen tolerance" {
  var works = Works(each(0..5))
  works.redraw([level_line(20), level_line(21), level_line(22)])
  works.set_tolerance(:fussy)
  expect Set.of(works.plan.map(job => job.id)).size == 5
  expect works.plan.all(job => job.fit.tolerance == :fussy)
}

test "a setting that's chosen while the magnet is on its way applies to that lift" {
  var works = Works(each(0..5))
  works.redraw([level_line(30)])
  works.advance(0.2)
  magnet = works.crane.magnet(works.now)

  works.set_tolerance(:fussy)
  expect works.crane.duty is :fetching(_) and works.crane.magnet(works.now) == magnet
  expect finishes(edit works)
  expect welded(works).all(((_, fit)) => fit.tolerance == :fussy)
}

test "the magnet meets its object as that floats by" {
  var works = Works(each(0..5))
  works.redraw([level_line(30)])
  object = copy works.object(works.plan[0].id)
  while works.crane.duty is :fetching(_) { works.advance(0.01) }
  grip = works.pose_of(object).place(object.scrap.grip())
  expect works.crane.magnet(works.now).distance_to(grip) < 3.0
}

test "a load whose line is rubbed out falls from the magnet" {
  var works = Works(4)
  works.redraw([level_line(30)])
  while works.crane.duty is not :carrying(_, _) { works.advance(0.05) }
  works.advance(0.2)
  :carrying(job, _) = copy works.crane.duty else panic("it's no longer being carried")
  held = works.pose_of(works.object(job.id))

  works.redraw([])
  expect works.object(job.id).place is :river(_) and works.pose_of(works.object(job.id)) == held
  expect is_finished(works)
}

test "the river neither empties nor piles up" {
  var works = Works(5)
  for _ in 0..10 {
    expect 40 <= works.yard.objects.size <= 85
    run(edit works, 30)
  }
}

test "the planner is shown every step that's bare, once, however long the line" {
  var works = Works(7)
  works.redraw([level_line(3), level_line(each(63, 64, 65, 128, 150))])
  for _ in 0..3 {
    expect steps_of(works.gaps_by_urgency().flat_map(in_parts)) == steps_of(works.yard.gaps())
    run(edit works, 4)
  }
}

fn steps_of(gaps: [Stretch]) -> List<(Int, Int)> {
  gaps.flat_map(gap => List.filled_by(gap.steps(), i => (gap.line, Int(gap.from) + i))).sorted()
}

// Whether the yard and the holdouts would accept every job in turn, once the crane's load is
// welded.
fn can_follow_plan(works: Works) -> Bool {
  var yard = copy works.yard
  if works.crane.duty is :carrying(load, _) { yard.weld(load.id, works.now) }
  for job in works.plan {
    kind = works.object(job.id).scrap.kind
    if not works.holdouts.all(holdout => holdout.allows(kind, job.fit.stretch)) { return false }
    if not yard.lift(job.id, job.fit) { return false }
    yard.weld(job.id, works.now)
  }

  true
}

type Move = draw([(i8, i8); 3]) | rub_out(u8) | reject(u8) | tolerate(Tolerance) | wait(u8)

test "the crane and the yard agree, however the crane is interrupted" (moves: [Move; 20]) {
  var works = Works(6), lines: List<Line> = [level_line(40)]
  for move in moves {
    pieces = welded(works)
    match move {
      :draw(corners) => lines.push(scribble(corners))
      :rub_out(n) => if not lines.is_empty() { _ = lines.remove(Int(n) % lines.size) }
      :reject(n) => if not pieces.is_empty() { works.reject(pieces[Int(n) % pieces.size].0) }
      :tolerate(tolerance) => works.set_tolerance(tolerance)
      :wait(n) => run(edit works, Int(n) % 4)
    }

    if move is :draw(_) | :rub_out(_) { works.redraw(lines) }
    works.advance(0.3)
    held = works.yard.objects.filter((_, object) => object.place is :crane(_)).keys()
    expect held == if works.crane.duty is :carrying(job, _) { [job.id] } else { [] }
    if works.crane.duty is :fetching(job) { expect works.yard.can_lift(job.id, job.fit) }
    expect can_follow_plan(works)
  }
}

test "a river that's made again from the same seed has none of the sculpture's pieces" {
  var works = Works(2)
  works.redraw([level_line(50)])
  expect finishes(edit works)

  works = Works(2, yard: Keepsake(works.yard).rebuild())
  seeds = works.yard.objects.values().map(object => object.scrap.seed)
  expect is_finished(works) and seeds.size > 40 and Set.of(seeds).size == seeds.size
}

test "a rejected piece isn't welded again after a reload, even if the river repeats itself" {
  var works = Works(2)
  works.redraw([level_line(50)])
  expect finishes(edit works)
  id = welded(works)[0].0
  rejected = copy works.object(id).scrap
  works.reject(id)

  works = Works(2, yard: Keepsake(works.yard).rebuild())
  expect finishes(edit works)
  expect welded(works).all(((other, _)) => works.object(other).scrap != rejected)
}

test "the only match is used, even where the planner looks at a long line in parts" {
  // The line is a tight zigzag, apart from eight straight steps round its 64th point.
  points = List.filled_by(
    100,
    i => Point(F64(100 + i * 8), if 60 <= i <= 68 { 200.0 } else { F64(220 + i % 2 * 20) }),
  )
  var works = Works(1)
  for id in works.yard.objects.keys() { works.yard.wash_away(id) }
  _ = works.yard.launch(samples.bar(8), Drift { lane: river.lanes[0], x: 700.0, since: 0.0 })
  works.redraw([Line { points }])
  expect works.crane.duty is :fetching(job) and job.fit.stretch.from == 60
}

fn with_sculpture(line: KeptLine, seed: Int = 0) -> Works {
  Works(seed, yard: Keepsake { lines: [line] }.rebuild())
}

fn reject_all(edit works: Works) {
  for (id, _) in welded(works) { works.reject(id) }
}

// The kind and the length of each piece that's lifted in this time.
fn lifts(edit works: Works, seconds: F64) -> List<(Kind, Int)> {
  var loads = Map<Int, (Kind, Int)>()
  end = works.now + seconds
  while works.now < end {
    works.advance(0.125)
    if works.crane.duty is :carrying(job, _) {
      loads[job.id] = (works.object(job.id).scrap.kind, job.fit.stretch.steps())
    }
  }

  loads.values()
}

fn held_steps(works: Works) -> List<(Int, Int)> {
  works.holdouts.map(holdout => (Int(holdout.stretch.from), Int(holdout.stretch.to)))
}

test "an eye whose nut is rejected gets a cog, and one whose cog is then rejected gets a nut" {
  var works = with_sculpture(welded_row([nut]), seed: each(0..8))
  for wanted in [Kind.cog, Kind.nut] {
    reject_all(edit works)
    expect lifts(edit works, 14.875) == [(wanted, 1)] and works.holdouts.is_empty()
  }
}

test "a mudguard's stretch stays as chalk for 15 seconds, whatever the setting, and is refitted" {
  var works = with_sculpture(welded_mudguard(), seed: each(0..4))
  reject_all(edit works)
  expect lifts(edit works, 10.0).is_empty()
  works.set_tolerance(each(Tolerance.fair, Tolerance.loose))
  expect lifts(edit works, 4.875).is_empty() and works.crane.duty == :waiting

  works.advance(0.125)
  expect works.holdouts.is_empty() and works.crane.duty is :fetching(_)
  expect finishes(edit works)
}

test "two neighboring cans are replaced by one piece of 8 steps" {
  var works = with_sculpture(welded_row(two_cans), seed: each(0..8))
  reject_all(edit works)
  [(_, steps)] = lifts(edit works, 14.875) else panic("there should be one piece")
  expect steps == 8
}

test "neighbors that are longer than any object are refitted without a wait" {
  var works = with_sculpture(welded_row([straight_wrench, short_wrench]), seed: each(0..4))
  expect welded(works).size == 2
  reject_all(edit works)
  expect works.holdouts.is_empty() and not lifts(edit works, 1.0).is_empty()
}

test "a new line is begun while a stretch holds out" {
  var works = with_sculpture(welded_mudguard(), seed: each(0..4))
  reject_all(edit works)
  works.redraw(works.yard.lines.values() + [level_line(30)])
  expect not lifts(edit works, 1.0).is_empty() and held_steps(works) == [(0, 20)]
}

test "bare chalk beside a stretch that holds out isn't joined to it, and is built meanwhile" {
  var line = welded_mudguard()
  (x, y) = line.points[20]
  line.points.extend(List.filled_by(12, i => (x + F64(8 + i * 8), y)))
  var works = with_sculpture(line)
  reject_all(edit works)
  expect not lifts(edit works, 14.0).is_empty() and held_steps(works) == [(0, 20)]
  expect works.yard.gaps()[0].from == 0 and works.yard.gaps()[0].to >= 20
}

test "a stretch whose piece has been lifted isn't joined, but one whose piece is afloat is" {
  var works = with_sculpture(welded_row(two_cans))
  _ = works.yard.launch(samples.bar(4), Drift { lane: river.lanes[0], x: 700.0, since: 0.0 })
  [(first, _), (second, _)] = welded(works) else panic("there should be two pieces")
  works.reject(first)
  expect works.crane.duty is :fetching(_)

  is_lifted = each(false, true)
  while is_lifted and works.crane.duty is :fetching(_) { works.advance(0.05) }
  works.reject(second)
  expect held_steps(works) == [(if is_lifted { 4 } else { 0 }, 8)]
}

test "the wait ends with its line, even if that's drawn again" {
  var works = with_sculpture(welded_mudguard())
  lines = works.yard.lines.values()
  reject_all(edit works)
  works.redraw([])
  works.redraw(lines)
  expect works.holdouts.is_empty() and not lifts(edit works, 1.0).is_empty()
}

// Floats an object down the fastest lane.
fn float(edit works: Works, seed: Int, x: F64 = 700.0) -> Int {
  drift = Drift { lane: river.lanes[2], x, since: works.now }
  works.yard.launch(Scrap(seed), drift) else panic("it's here already")
}

// Picks an object for the middle of a step, which is on the newest line unless another is named.
fn pick_at(edit works: Works, id: Int, step: Size, line: Int? = none) -> Job {
  aim = Aim { line: line else works.yard.lines.keys()[works.yard.lines.size - 1], step, parts: 500 }
  fit = ghost_at(works.yard, works.object(id).scrap, aim, works.tolerance) else panic("no ghost")
  works.pick(id, fit)
  Job { id, fit }
}

fn pick_new(edit works: Works, seed: Int, step: Size) -> Job {
  id = float(edit works, seed)
  pick_at(edit works, id, step)
}

fn spans(works: Works) -> List<(Int, Int)> {
  welded(works).map(((_, fit)) => (Int(fit.stretch.from), Int(fit.stretch.to))).sorted()
}

fn marked_seeds(works: Works, pick: Job) -> List<Int> {
  marked_by(works.yard, pick).map(id => works.object(id).scrap.seed)
}

fn next_load(edit works: Works) -> Job {
  for _ in 0..1000 {
    was_carrying = works.crane.duty is :carrying(_, _)
    works.advance(0.1)
    if not was_carrying and works.crane.duty is :carrying(job, _) { return job }
  }

  panic("nothing was lifted")
}

fn weld_load(edit works: Works) {
  while works.crane.duty is :carrying(_, _) { works.advance(0.1) }
}

test "a pick is the first thing lifted, and the crane then fills the rest" {
  var works = Works(each(0..4))
  works.redraw([level_line(20)])
  pick = pick_new(edit works, can, 9)
  expect works.plan.all(job => job.id != pick.id and not job.fit.stretch.overlaps(pick.fit.stretch))
  expect next_load(edit works) == pick and finishes(edit works)
  expect welded(works).has((pick.id, pick.fit)) and spans(works).has((7, 12))
}

test "a marked piece falls as the pick is welded, and what's uncovered doesn't hold out" {
  var works = with_sculpture(welded_row(three_plugs), seed: each(0..4))
  pick = pick_new(edit works, can, 7)
  expect next_load(edit works) == pick
  while works.crane.duty is :carrying(_, _) {
    expect spans(works) == [(0, 7), (7, 13), (13, 20)]
      and marked_seeds(works, pick) == [middle_plug]
    works.advance(0.1)
  }

  expect spans(works) == [(0, 7), (7, 12), (13, 20)] and works.holdouts.is_empty()
  expect finishes(edit works) and spans(works) == [(0, 7), (7, 12), (12, 13), (13, 20)]
}

test "a pick that lies across two pieces drops both" {
  var works = with_sculpture(welded_row(three_plugs))
  pick = pick_new(edit works, bolt, 7)
  expect marked_seeds(works, pick) == [first_plug, middle_plug] and next_load(edit works) == pick
  weld_load(edit works)
  expect spans(works) == [(4, 11), (13, 20)]
}

test "a load is welded before a pick that marks it, and then falls" {
  var works = Works(each(0..4))
  works.redraw([level_line(5)])
  load = next_load(edit works)
  pick = pick_new(edit works, can, 2)
  expect marked_by(works.yard, pick) == [load.id]
  expect next_load(edit works) == pick and welded(works) == [(load.id, load.fit)]
  weld_load(edit works)
  expect welded(works) == [(pick.id, pick.fit)]
}

test "a pick ends a wait, so it can be of the kind that was just rejected" {
  var works = with_sculpture(welded_row([nut]))
  (rejected, fit) = welded(works)[0]
  works.reject(rejected)
  works.pick(rejected, Fit { ..fit, tolerance: works.tolerance })
  expect works.picks.is_empty() and held_steps(works) == [(0, 1)]

  _ = pick_new(edit works, other_nut, 0)
  expect works.holdouts.is_empty() and lifts(edit works, 2.0) == [(Kind.nut, 1)]
}

test "rejecting a marked piece starts no wait, though rejecting its neighbor does" {
  var works = with_sculpture(welded_row(three_plugs))
  [_, (middle, _), (last, _)] = welded(works) else panic("there should be three pieces")
  pick = pick_new(edit works, can, 7)
  if each(false, true) { _ = next_load(edit works) }
  works.reject(middle)
  expect works.holdouts.is_empty() and works.picks == [pick]
  works.reject(last)
  expect held_steps(works) == [(13, 20)]
}

test "picks are welded in order, even one that was about to float away, and the cat is finished" {
  var works = Works(each(0..3))
  works.redraw(Animal.cat.lines())
  lines = works.yard.lines.keys()
  (first, second) = (float(edit works, nut), float(edit works, can, x: 100.0))
  last = float(edit works, bolt, x: 1420.0)
  picks = [
    pick_at(edit works, first, 0, line: lines[0]),
    pick_at(edit works, second, 3, line: lines[3]),
    pick_at(edit works, last, 3, line: lines[4]),
  ]
  for pick in picks {
    expect works.pose_of(works.object(last)).at.x == 1420.0 and next_load(edit works) == pick
  }

  expect finishes(edit works) and picks.all(pick => welded(works).has((pick.id, pick.fit)))
}

fn position(works: Works, id: Int) -> Point { works.pose_of(works.object(id)).at }

test "a cancelled pick drifts on and takes nothing, and can be picked again" {
  var works = with_sculpture(welded_row(three_plugs))
  (before, pick) = (welded(works), pick_new(edit works, can, 7))
  moored = position(works, pick.id)
  works.advance(0.25)
  works.cancel_pick(pick.id)
  expect works.picks.is_empty() and position(works, pick.id) == moored
  run(edit works, 5)
  expect welded(works) == before and position(works, pick.id).x.is_near(700.0 + 5.0 * 58.0, 0.01)

  expect pick_at(edit works, pick.id, 7) == pick and next_load(edit works) == pick
}

test "a pick on the magnet outlasts a click, a new setting and a newer pick, which marks it" {
  var works = with_sculpture(welded_row(three_plugs))
  pick = pick_new(edit works, can, 7)
  expect next_load(edit works) == pick
  works.cancel_pick(pick.id)
  works.set_tolerance(:fussy)
  newer = pick_new(edit works, other_can, 9)
  expect works.picks == [pick, newer] and marked_seeds(works, newer) == [middle_plug, can]
  weld_load(edit works)
  expect welded(works).has((pick.id, pick.fit)) and next_load(edit works) == newer
}

test "a pick on the magnet is lost with the crane, and a moored one drifts on" {
  var works = with_sculpture(welded_row(three_plugs))
  (load, moored) = (pick_new(edit works, can, 7), pick_new(edit works, other_can, 17))
  expect next_load(edit works) == load
  works.replace_yard(Keepsake(works.yard).rebuild())
  run(edit works, 5)
  expect spans(works) == [(0, 7), (7, 13), (13, 20)] and works.picks.is_empty()

  places = Map.of(works.yard.objects.values(), it => (it.scrap.seed, works.pose_of(it).at.x))
  expect not places.has(can) and places.get(other_can) is some(x) and x.is_near(990.0, 0.01)
}

test "the loss of a line cancels just its picks, even one on the magnet" {
  var works = Works(0)
  works.redraw([level_line(20)])
  (first, second) = (pick_new(edit works, can, 2), pick_new(edit works, other_can, 12))
  works.redraw([level_line(20), level_line(30)])
  third = pick_new(edit works, bolt, 9)
  is_lifted = each(false, true)
  if is_lifted { expect next_load(edit works) == first }

  works.redraw([level_line(30)])
  expect works.picks == [third] and works.object(first.id).is_fresh() != is_lifted
  expect not works.yard.is_moored(second.id) and next_load(edit works) == third
}

test "a stricter setting cancels just the picks that aren't close enough, and so does an overlap" {
  var works = Works(0)
  works.set_tolerance(:loose)

  // A straight spark plug strays from the middle of this by about 5.5.
  curve = Line { points: List.filled_by(8, i => Point(F64(i * 8), F64(i * (7 - i)) * 0.75)) }
  works.redraw([curve, level_line(20)])
  straight = pick_new(edit works, can, 9)
  plug = float(edit works, first_plug)
  _ = pick_at(edit works, plug, 3, line: works.yard.lines.keys()[0])
  expect works.picks.size == 2

  works.set_tolerance(:fair)
  expect works.picks == [Job { ..straight, fit: Fit { ..straight.fit, tolerance: :fair } }]
  newer = pick_new(edit works, bolt, 14)
  expect works.picks == [newer] and not works.yard.is_moored(straight.id)
  expect not works.yard.is_moored(plug)
}

test "a moored object that's picked again has just its new place, and goes last" {
  var works = Works(0)
  works.redraw([level_line(30)])
  (first, second) = (pick_new(edit works, can, 2), pick_new(edit works, bolt, 12))
  again = pick_at(edit works, first.id, 25)
  expect works.picks == [second, again]
}

type Meddling =
  | choose(u8, u8)
  | cancel(u8)
  | reject(u8)
  | tolerate(Tolerance)
  | wait(u8)
  | lose_line
  | turn(u8)

// What a person who watched the page would expect: each pick, and the pieces that it has marked.
data Promised { pick: Job, marked: List<Int> }

fn is_waiting(works: Works, promised: Promised) -> Bool {
  works.object(promised.pick.id).place is :river(_)
}

// Lets a moment pass, in which only the oldest pick may take from the wall, and only what it
// marked.
fn watch(edit works: Works, edit promises: List<Promised>) {
  before = welded(works).map(piece => piece.0)
  works.advance(0.2)
  fallen = before.filter(id => not welded(works).any(piece => piece.0 == id))
  if copy promises.first() is some(next) and works.object(next.pick.id).place is :sculpture(fit) {
    expect (fit.stretch, fit.pose) == (next.pick.fit.stretch, next.pick.fit.pose)
    expect fallen == before.filter(id => next.marked.has(id))
    _ = promises.remove(0)
  } else {
    expect fallen.is_empty()
  }
}

test "every pick that isn't cancelled is welded as promised, whatever else is done" (
  seed: u8,
  meddlings: [Meddling; 16],
) {
  var works = with_sculpture(welded_row(three_plugs), seed: seed), promises = List<Promised>()
  curve = Animal.cat.lines()[7]
  works.redraw(works.yard.lines.values() + [curve])
  for meddling in meddlings {
    match meddling {
      :choose(n, place) => {
        line = works.yard.lines.keys()[Int(n) % 2]
        aim = Aim { line, step: Int(place) % 20, parts: 500 }
        var ghosts = List<Job>()
        for id, object in works.yard.objects {
          fit = ghost_at(works.yard, object.scrap, aim, works.tolerance) else continue
          if object.is_fresh() { ghosts.push(Job { id, fit }) }
        }

        if ghosts.is_empty() { continue }
        pick = ghosts[Int(n) % ghosts.size]
        promises.retain(
          it => not is_waiting(works, it)
            or (it.pick.id != pick.id and not it.pick.fit.stretch.overlaps(pick.fit.stretch))
        )
        promises.push(Promised { pick, marked: marked_by(works.yard, pick) })
        works.pick(pick.id, pick.fit)
      }
      :cancel(n) => {
        id = promises.get(Int(n) % 3)?.pick.id else continue
        promises.retain(it => it.pick.id != id or not is_waiting(works, it))
        works.cancel_pick(id)
      }
      :reject(n) => if welded(works).get(Int(n) % 8) is some((id, _)) { works.reject(id) }
      :tolerate(tolerance) => {
        promises.retain(it => {
          stretch = it.pick.fit.stretch
          not is_waiting(works, it)
            or best_fit(works.object(it.pick.id).scrap, works.line_of(stretch), stretch, tolerance)
              is not none
        })

        works.set_tolerance(tolerance)
      }
      :turn(n) => if welded(works).get(Int(n) % 8) is some((id, _)) { works.turn(id) }
      :wait(n) => for _ in 0..Int(n) % 12 { watch(edit works, edit promises) }
      :lose_line => {
        promises.retain(it => works.line_of(it.pick.fit.stretch) != curve)
        kept = works.yard.lines.values()[0]
        works.redraw([kept])
        works.redraw([kept, curve])
      }
    }

    expect works.picks.map(pick => pick.id) == promises.map(it => it.pick.id)
  }

  // No trip takes the magnet more than 1.2 seconds, and a pick is two trips and a weld.
  for _ in 0..(promises.size + 1) * 15 { watch(edit works, edit promises) }
  expect promises.is_empty() and not works.yard.objects.any((_, object) => object.is_moored())
}

fn is_turned(works: Works, id: Int) -> Bool {
  works.object(id).fit()?.is_turned else panic("it's in the river")
}

test "a turn changes one piece, or none, and a second turn changes it back" {
  var works = Works(3), refused = List<Kind>()
  works.set_tolerance(each(Tolerance.fussy, Tolerance.fair))
  works.redraw(Animal.heron.lines() + Animal.elephant.lines())
  run(edit works, 120)
  works.set_tolerance(each(Tolerance.fussy, Tolerance.loose))
  before = copy works
  for (id, fit) in welded(before) {
    if works.turn(id) {
      expect welded(before).filter(piece => not welded(works).has(piece)) == [(id, fit)]
      expect works.turn(id)
    } else {
      refused.push(works.object(id).scrap.kind)
    }

    expect works.yard == before.yard and works.plan == before.plan and works.crane == before.crane
  }

  expect not refused.is_empty() and refused.all(kind => kind.form is not :straight | :arc | :fold)
}

test "a marked piece can be turned and still falls, but a pick can't be turned until it's welded" {
  var works = with_sculpture(welded_row(three_plugs))
  pick = pick_new(edit works, can, 7)
  marked = marked_by(works.yard, pick)[0]
  expect works.turn(marked)
    and not works.turn(pick.id)
    and marked_seeds(works, pick) == [middle_plug]
  expect next_load(edit works) == pick and not works.turn(pick.id) and is_turned(works, marked)

  weld_load(edit works)
  expect spans(works) == [(0, 7), (7, 12), (13, 20)] and not works.turn(marked)
  expect works.turn(pick.id) and finishes(edit works) and is_turned(works, pick.id)
}
