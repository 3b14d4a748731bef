import ../animals { Animal }
import ../fit { best_fit }
import ../ghost { ghost_at, marked_by }
import ../keepsake { Keepsake }
import ../pointing { Aim }
import ../samples {
  bolt, can, finishes, first_plug, level_line, middle_plug, nut, other_can, other_nut, three_plugs,
  welded_row,
}
import ../scrap { Kind }

fn position(works: Works, id: Int) -> Point { works.pose_of(works.object(id)).at }

test "a pick is the first thing lifted, and the crane then fills the rest" {
  var works = Works(each(0..4))
  works.redraw([level_line(20)])
  pick = pick_new(edit works, can, 9)
  expect works.plan.all(job => job.id != pick.id and not job.fit.stretch.overlaps(pick.fit.stretch))
  expect next_load(edit works) == pick and finishes(edit works)
  expect welded(works).has((pick.id, pick.fit)) and spans(works).has((7, 12))
}

test "a marked piece falls as the pick is welded, and what's uncovered doesn't hold out" {
  var works = with_sculpture(welded_row(three_plugs), seed: each(0..4))
  pick = pick_new(edit works, can, 7)
  expect next_load(edit works) == pick
  while works.crane.duty is :carrying(_, _) {
    expect spans(works) == [(0, 7), (7, 13), (13, 20)]
      and marked_seeds(works, pick) == [middle_plug]
    works.advance(0.1)
  }

  expect spans(works) == [(0, 7), (7, 12), (13, 20)] and works.holdouts.is_empty()
  expect finishes(edit works) and spans(works) == [(0, 7), (7, 12), (12, 13), (13, 20)]
}

test "a pick that lies across two pieces drops both" {
  var works = with_sculpture(welded_row(three_plugs))
  pick = pick_new(edit works, bolt, 7)
  expect marked_seeds(works, pick) == [first_plug, middle_plug] and next_load(edit works) == pick
  weld_load(edit works)
  expect spans(works) == [(4, 11), (13, 20)]
}

test "a load is welded before a pick that marks it, and then falls" {
  var works = Works(each(0..4))
  works.redraw([level_line(5)])
  load = next_load(edit works)
  pick = pick_new(edit works, can, 2)
  expect marked_by(works.yard, pick) == [load.id]
  expect next_load(edit works) == pick and welded(works) == [(load.id, load.fit)]
  weld_load(edit works)
  expect welded(works) == [(pick.id, pick.fit)]
}

test "a pick ends a wait, so it can be of the kind that was just rejected" {
  var works = with_sculpture(welded_row([nut]))
  (rejected, fit) = welded(works)[0]
  works.reject(rejected)
  works.pick(rejected, Fit { ..fit, tolerance: works.tolerance })
  expect works.picks.is_empty() and held_steps(works) == [(0, 1)]

  _ = pick_new(edit works, other_nut, 0)
  expect works.holdouts.is_empty() and lifts(edit works, 2.0) == [(Kind.nut, 1)]
}

test "rejecting a marked piece starts no wait, though rejecting its neighbor does" {
  var works = with_sculpture(welded_row(three_plugs))
  [_, (middle, _), (last, _)] = welded(works) else panic("there should be three pieces")
  pick = pick_new(edit works, can, 7)
  if each(false, true) { _ = next_load(edit works) }
  works.reject(middle)
  expect works.holdouts.is_empty() and works.picks == [pick]
  works.reject(last)
  expect held_steps(works) == [(13, 20)]
}

test "picks are welded in order, even one that was about to float away, and the cat is finished" {
  var works = Works(each(0..3))
  works.redraw(Animal.cat.lines())
  lines = works.yard.lines.keys()
  (first, second) = (float(edit works, nut), float(edit works, can, x: 100.0))
  last = float(edit works, bolt, x: 1420.0)
  picks = [
    pick_at(edit works, first, 0, line: lines[0]),
    pick_at(edit works, second, 3, line: lines[3]),
    pick_at(edit works, last, 3, line: lines[4]),
  ]
  for pick in picks {
    expect works.pose_of(works.object(last)).at.x == 1420.0 and next_load(edit works) == pick
  }

  expect finishes(edit works) and picks.all(pick => welded(works).has((pick.id, pick.fit)))
}

test "a cancelled pick drifts on and takes nothing, and can be picked again" {
  var works = with_sculpture(welded_row(three_plugs))
  (before, pick) = (welded(works), pick_new(edit works, can, 7))
  moored = position(works, pick.id)
  works.advance(0.25)
  works.cancel_pick(pick.id)
  expect works.picks.is_empty() and position(works, pick.id) == moored
  run(edit works, 5)
  expect welded(works) == before and position(works, pick.id).x.is_near(700.0 + 5.0 * 58.0, 0.01)

  expect pick_at(edit works, pick.id, 7) == pick and next_load(edit works) == pick
}

test "a pick on the magnet outlasts a click, a new setting and a newer pick, which marks it" {
  var works = with_sculpture(welded_row(three_plugs))
  pick = pick_new(edit works, can, 7)
  expect next_load(edit works) == pick
  works.cancel_pick(pick.id)
  works.set_tolerance(:fussy)
  newer = pick_new(edit works, other_can, 9)
  expect works.picks == [pick, newer] and marked_seeds(works, newer) == [middle_plug, can]
  weld_load(edit works)
  expect welded(works).has((pick.id, pick.fit)) and next_load(edit works) == newer
}

test "a pick on the magnet is lost with the crane, and a moored one drifts on" {
  var works = with_sculpture(welded_row(three_plugs))
  (load, moored) = (pick_new(edit works, can, 7), pick_new(edit works, other_can, 17))
  expect next_load(edit works) == load
  works.replace_yard(Keepsake(works.yard).rebuild())
  run(edit works, 5)
  expect spans(works) == [(0, 7), (7, 13), (13, 20)] and works.picks.is_empty()

  places = Map.of(works.yard.objects.values(), it => (it.scrap.seed, works.pose_of(it).at.x))
  expect not places.has(can) and places.get(other_can) is some(x) and x.is_near(990.0, 0.01)
}

test "a stricter setting cancels just the picks that aren't close enough, and so does an overlap" {
  var works = Works(0)
  works.set_tolerance(:loose)

  // A straight spark plug strays from the middle of this by about 5.5.
  curve = Line { points: List.filled_by(8, i => Point(F64(i * 8), F64(i * (7 - i)) * 0.75)) }
  works.redraw([curve, level_line(20)])
  straight = pick_new(edit works, can, 9)
  plug = float(edit works, first_plug)
  _ = pick_at(edit works, plug, 3, line: works.yard.lines.keys()[0])
  expect works.picks.size == 2

  works.set_tolerance(:fair)
  expect works.picks == [Job { ..straight, fit: Fit { ..straight.fit, tolerance: :fair } }]
  newer = pick_new(edit works, bolt, 14)
  expect works.picks == [newer] and not works.yard.is_moored(straight.id)
  expect not works.yard.is_moored(plug)
}

test "a moored object that's picked again has just its new place, and goes last" {
  var works = Works(0)
  works.redraw([level_line(30)])
  (first, second) = (pick_new(edit works, can, 2), pick_new(edit works, bolt, 12))
  again = pick_at(edit works, first.id, 25)
  expect works.picks == [second, again]
}

type Meddling =
  | choose(u8, u8)
  | cancel(u8)
  | reject(u8)
  | tolerate(Tolerance)
  | wait(u8)
  | lose_line
  | turn(u8)

// What a person who watched the page would expect: each pick, and the pieces that it has marked.
data Promised { pick: Job, marked: List<Int> }

fn is_waiting(works: Works, promised: Promised) -> Bool {
  works.object(promised.pick.id).place is :river(_)
}

// Lets a moment pass, in which only the oldest pick may take from the wall, and only what it
// marked.
fn watch(edit works: Works, edit promises: List<Promised>) {
  before = welded(works).map(piece => piece.0)
  works.advance(0.2)
  fallen = before.filter(id => not welded(works).any(piece => piece.0 == id))
  if copy promises.first() is some(next) and works.object(next.pick.id).place is :sculpture(fit) {
    expect (fit.stretch, fit.pose) == (next.pick.fit.stretch, next.pick.fit.pose)
    expect fallen == before.filter(id => next.marked.has(id))
    _ = promises.remove(0)
  } else {
    expect fallen.is_empty()
  }
}

test "every pick that isn't cancelled is welded as promised, whatever else is done" (
  seed: u8,
  meddlings: [Meddling; 16],
) {
  var works = with_sculpture(welded_row(three_plugs), seed: seed), promises = List<Promised>()
  curve = Animal.cat.lines()[7]
  works.redraw(works.yard.lines.values() + [curve])
  for meddling in meddlings {
    match meddling {
      :choose(n, place) => {
        line = works.yard.lines.keys()[Int(n) % 2]
        aim = Aim { line, step: Int(place) % 20, parts: 500 }
        var ghosts = List<Job>()
        for id, object in works.yard.objects {
          fit = ghost_at(works.yard, object.scrap, aim, works.tolerance) else continue
          if object.is_fresh() { ghosts.push(Job { id, fit }) }
        }

        if ghosts.is_empty() { continue }
        pick = ghosts[Int(n) % ghosts.size]
        promises.retain(
          it => not is_waiting(works, it)
            or (it.pick.id != pick.id and not it.pick.fit.stretch.overlaps(pick.fit.stretch))
        )
        promises.push(Promised { pick, marked: marked_by(works.yard, pick) })
        works.pick(pick.id, pick.fit)
      }
      :cancel(n) => {
        id = promises.get(Int(n) % 3)?.pick.id else continue
        promises.retain(it => it.pick.id != id or not is_waiting(works, it))
        works.cancel_pick(id)
      }
      :reject(n) => if welded(works).get(Int(n) % 8) is some((id, _)) { works.reject(id) }
      :tolerate(tolerance) => {
        promises.retain(it => {
          stretch = it.pick.fit.stretch
          not is_waiting(works, it)
            or best_fit(works.object(it.pick.id).scrap, works.line_of(stretch), stretch, tolerance)
              is not none
        })

        works.set_tolerance(tolerance)
      }
      :turn(n) => if welded(works).get(Int(n) % 8) is some((id, _)) { works.turn(id) }
      :wait(n) => for _ in 0..Int(n) % 12 { watch(edit works, edit promises) }
      :lose_line => {
        promises.retain(it => works.line_of(it.pick.fit.stretch) != curve)
        kept = works.yard.lines.values()[0]
        works.redraw([kept])
        works.redraw([kept, curve])
      }
    }

    expect works.picks.map(pick => pick.id) == promises.map(it => it.pick.id)
  }

  // No trip takes the magnet more than 1.2 seconds, and a pick is two trips and a weld.
  for _ in 0..(promises.size + 1) * 15 { watch(edit works, edit promises) }
  expect promises.is_empty() and not works.yard.objects.any((_, object) => object.is_moored())
}
