// The record of every chalk line, and of where every object is. Only the functions here can change
// it, and each has to keep the claims on Yard.
import ./chalk { Line, Spot, Stretch, is_drawn, layers, uncovered }
import ./fit { Fit, swaps_ends }
import ./geometry { Pose }
import ./river { Drift }
import ./scrap { Scrap }

// An object has one place, so it can't be in two at once.
pub type Place = river(Drift) | crane(Fit) | sculpture(Fit)

pub data Object { scrap: Scrap, place: Place }

// Where on the chalk it's welded, or is about to be.
pub fn Object.fit(self) -> Fit? {
  match @place {
    :river(_) => none
    :crane(fit) | :sculpture(fit) => fit
  }
}

// Whether it's in the river, and has never been out of it.
pub fn Object.is_fresh(self) -> Bool { @place is :river(drift) and drift.fell_from is none }

// Whether it has been picked by hand, and is waiting for the magnet.
pub fn Object.is_moored(self) -> Bool { @place is :river(drift) and drift.moored_at is not none }

pub fn Object.covers(self, stretch: Stretch) -> Bool {
  @fit() is some(fit) and fit.stretch.overlaps(stretch)
}

pub type Yard {
  pub readonly lines: Map<Int, Line> = Map(),
  pub readonly objects: Map<Int, Object> = Map(),
  // The seed of everything that has ever been lifted, even if it has floated away since.
  pub readonly used: Set<Int> = Set(),
  next_id: Int = 0,
}
  // An id is only a label, and a reload gives out new ones. It's the seed that makes an object
  // what it is, so no two have the same seed.
  claim every i, a in @objects {
    every j, b in @objects { i == j or a.scrap.seed != b.scrap.seed }
  }
  // Whatever leaves the river is used, and is then never fresh, so it can't be lifted again.
  claim every _, object in @objects { object.place is :river(_) or @used.has(object.scrap.seed) }
  claim every _, object in @objects { not (object.is_fresh() and @used.has(object.scrap.seed)) }
  // Whatever is out of the river is a close match for a stretch of a line that's still there.
  claim every _, object in @objects {
    if object.fit() is some(fit) {
      @lines.get(fit.stretch.line) is some(line) and fit.is_close(object.scrap, line)
    }
  }
  // No chalk is under two pieces. Only the crane's load can be bound for chalk that's taken.
  claim every i, a in @objects {
    every j, b in @objects {
      if i != j and a.place is :sculpture(fit) and b.place is :sculpture(_) {
        not b.covers(fit.stretch)
      }
    }
  }
  // The crane holds one object at most.
  claim every i, a in @objects {
    every j, b in @objects {
      if a.place is :crane(_) and b.place is :crane(_) { i == j }
    }
  }
  // The next id isn't in use.
  claim every id, _ in @objects { id < @next_id }
  claim every id, _ in @lines { id < @next_id }

pub fn Yard.new() -> Yard { Yard {} }

// Nothing has changed but the place of this object. That includes every object's size and shape.
pub spec fn only_moved(before: Yard, after: Yard, id: Int, place: Place) -> Bool {
  identical(after.lines, before.lines)
    and (before.objects.get(id) is some(object)
      and identical(after.objects.get(id), some(Object { scrap: object.scrap, place })))
    and same_other_objects(before, after, id)
}

// These two cover every id, even one that's not in use, so they also say that nothing is added.
pub spec fn same_other_objects(before: Yard, after: Yard, id: Int) -> Bool {
  every other: Int {
    other == id or identical(after.objects.get(other), before.objects.get(other))
  }
}

pub spec fn same_other_lines(before: Yard, after: Yard, id: Int) -> Bool {
  every other: Int {
    other == id or identical(after.lines.get(other), before.lines.get(other))
  }
}

// Nothing has changed, except that there may be more in the river.
pub spec fn only_restocked(before: Yard, after: Yard) -> Bool {
  identical(after.lines, before.lines)
    and identical(after.used, before.used)
    and (every id, object in before.objects { identical(after.objects.get(id), some(object)) })
    and (every id, object in after.objects {
      before.objects.has(id) or (object.place is :river(_) and not object.is_moored())
    })
}

pub spec fn Yard.is_crane_empty(self) -> Bool {
  every _, object in @objects { object.place is not :crane(_) }
}

pub spec fn Yard.has_no_moorings(self) -> Bool {
  every _, object in @objects { not object.is_moored() }
}

// Whether the object with this seed is here, or has been used.
pub fn Yard.knows(self, seed: Int) -> Bool {
  @used.has(seed) or @objects.any((_, object) => object.scrap.seed == seed)
}

// Takes in the seeds that were used on an earlier visit, before the river is filled.
pub fn Yard.mark_used(edit self, seeds: [Int]) {
  proved require every _, object in @objects { not object.is_fresh() }

  claim every seed: Int {
    @used.has(seed) == (seeds.has(seed) or (old @used).has(seed))
  }

  claim identical(@lines, old @lines) and identical(@objects, old @objects)

  for seed in seeds { @used.add(seed) }
}

// Puts an object in the river and returns its id, or returns none if it isn't a new one.
pub fn Yard.launch(edit self, scrap: Scrap, drift: Drift) -> Int? {
  claim (result is none) == (old self).knows(scrap.seed)
  claim if result is some(id) {
    not (old @objects).has(id)
      and identical(@objects.get(id), some(Object { scrap, place: :river(drift) }))
      and same_other_objects(old self, self, id)
  } else {
    identical(self, old self)
  }

  claim identical(@lines, old @lines) and identical(@used, old @used)

  if @knows(scrap.seed) { return none }
  id = @next_id
  @next_id += 1
  @objects[id] = Object { scrap, place: :river(drift) }
  id
}

// Makes these the only objects that are moored. Any others that were drift on.
pub fn Yard.moor_only(edit self, ids: [Int], now: F64) {
  claim every id, object in old @objects {
    identical(@objects.get(id), some(with_mooring(object, ids.has(id), now)))
  }

  claim every id, _ in @objects { (old @objects).has(id) }
  claim identical(@lines, old @lines) and identical(@used, old @used)

  // This only repeats part of the above, but the prover's search is much longer without it.
  claim if (old self).is_crane_empty() { @is_crane_empty() }

  for id, edit object in @objects {
    if object.place is :river(drift) {
      object.place = :river(if ids.has(id) { drift.moored(now) } else { drift.cast_off(now) })
    }
  }
}

pub spec fn with_mooring(object: Object, is_moored: Bool, now: F64) -> Object {
  :river(drift) = object.place else return object
  Object {
    ..object,
    place: :river(if is_moored { drift.moored(now) } else { drift.cast_off(now) }),
  }
}

pub fn Yard.is_moored(self, id: Int) -> Bool { @objects.get(id)?.is_moored() else false }

// Whether an object is afloat, has never been used, and is close enough to the fit's stretch.
pub fn Yard.suits(self, id: Int, fit: Fit) -> Bool {
  object = @objects.get(id) else return false
  line = @lines.get(fit.stretch.line) else return false
  object.is_fresh() and fit.is_close(object.scrap, line)
}

// Only a moored object may be lifted for chalk that has pieces on it.
pub fn Yard.can_lift(self, id: Int, fit: Fit) -> Bool {
  @suits(id, fit)
    and not @objects.any((_, other) => other.place is :crane(_))
    and (@is_moored(id) or not @objects.any((_, other) => other.covers(fit.stretch)))
}

// Moves an object from the river to the crane, which is to put it where the fit says.
pub fn Yard.lift(edit self, id: Int, fit: Fit) -> Bool {
  claim result == (old self).can_lift(id, fit)
  claim if result { only_moved(old self, self, id, :crane(fit)) } else { identical(self, old self) }

  // What has been sent back is never used again.
  claim if result { (old @objects).get(id) is some(object) and object.is_fresh() }

  // No seed is lifted twice, under any id.
  claim if result and @objects.get(id) is some(object) {
    not (old @used).has(object.scrap.seed) and every seed: Int {
      @used.has(seed) == (seed == object.scrap.seed or (old @used).has(seed))
    }
  }

  if not @can_lift(id, fit) { return false }
  if edit @objects.get(id) is some(object) {
    object.place = :crane(fit)
    @used.add(object.scrap.seed)
  }

  true
}

// Moves an object from the crane to the sculpture. The pieces in its way fall in the river, and
// nothing else moves.
pub fn Yard.weld(edit self, id: Int, now: F64) {
  claim if (old @objects).get(id)?.place is some(:crane(fit)) {
    every other, object in old @objects {
      identical(@objects.get(other), some(after_weld(object, fit, now)))
    }
  } else {
    identical(self, old self)
  }

  claim every other, _ in @objects { (old @objects).has(other) }
  claim identical(@lines, old @lines) and identical(@used, old @used)

  some(:crane(fit)) = copy @objects.get(id)?.place else return
  for other, edit object in @objects {
    if other == id {
      object.place = :sculpture(fit)
    } else if object.place is :sculpture(piece) and piece.stretch.overlaps(fit.stretch) {
      object.place = :river(Drift.falling(piece.pose, now))
    }
  }
}

pub spec fn after_weld(object: Object, load: Fit, now: F64) -> Object {
  match object.place {
    :crane(_) => Object { ..object, place: :sculpture(load) }
    :sculpture(fit) if object.covers(load.stretch) => Object {
      ..object,
      place: :river(Drift.falling(fit.pose, now)),
    }
    else => object
  }
}

// Whether an object is welded, and would still be a close match end for end, at the setting that it
// was welded at.
pub fn Yard.can_turn(self, id: Int) -> Bool {
  some(Object { scrap, place: :sculpture(fit) }) = @objects.get(id) else return false
  @lines.get(fit.stretch.line) is some(line) and fit.turned().is_close(scrap, line)
}

// Turns a piece end for end, where it is.
pub fn Yard.turn(edit self, id: Int) -> ignorable Bool {
  claim result == (old self).can_turn(id)
  claim if result { only_turned(old self, self, id) } else { identical(self, old self) }

  // A welded piece is refused only if it would stray too far, and nothing else is ever turned. This
  // spells out `can_turn` on purpose, so that a slip there can't change the rule.
  claim result
    == ((old @objects).get(id) is some(object)
      and object.place is :sculpture(fit)
      and @lines.get(fit.stretch.line) is some(line)
      and fit.turned().is_close(object.scrap, line))

  // It's the same object on the same stretch, with each end at the weld that the other had.
  claim if result and (old @objects).get(id) is some(was) and was.place is :sculpture(before) {
    @objects.get(id) is some(object)
      and identical(object.scrap, was.scrap)
      and object.place is :sculpture(after)
      and (after.stretch, after.tolerance) == (before.stretch, before.tolerance)
      and @lines.get(after.stretch.line) is some(line)
      and swaps_ends(object.scrap.spine, before.pose, after.pose, line.points, after.stretch)
  }

  if not @can_turn(id) { return false }
  if edit @objects.get(id) is some(object) and copy object.place is :sculpture(fit) {
    object.place = :sculpture(fit.turned())
  }

  true
}

// A piece that has been turned can always be turned back, and is then just as it was.
pub proof fn turns_back(before: Yard, after: Yard, id: Int) {
  require only_turned(before, after, id)

  claim after.can_turn(id)
  claim every again: Yard {
    if only_turned(after, again, id) {
      every any_id: Int {
        identical(again.objects.get(any_id), before.objects.get(any_id))
      }
    }
  }
}

// Nothing has changed but which way this piece faces.
pub spec fn only_turned(before: Yard, after: Yard, id: Int) -> Bool {
  before.objects.get(id)?.place is some(:sculpture(fit))
    and only_moved(before, after, id, :sculpture(fit.turned()))
    and identical(after.used, before.used)
}

// Drops an object from the crane or the sculpture into the river.
pub fn Yard.send_back(edit self, id: Int, from: Pose, now: F64) {
  claim if (old @objects).get(id) is some(object) and object.fit() is not none {
    only_moved(old self, self, id, :river(Drift.falling(from, now)))
  } else {
    identical(self, old self)
  }

  claim identical(@used, old @used)

  if edit @objects.get(id) is some(object) and object.fit() is not none {
    object.place = :river(Drift.falling(from, now))
  }
}

// Forgets an object that has floated out of sight.
pub fn Yard.wash_away(edit self, id: Int) {
  // The river never takes anything from the crane or the sculpture.
  claim every other, object in old @objects {
    identical(
      @objects.get(other),
      if other == id and object.place is :river(_) { none } else { some(object) },
    )
  }

  claim every other, _ in @objects { (old @objects).has(other) }
  claim identical(@lines, old @lines) and identical(@used, old @used)

  if @objects.get(id)?.place is some(:river(_)) { @objects.retain((other, _) => other != id) }
}

// Adds a chalk line, and returns its id.
pub fn Yard.draw(edit self, line: Line) -> ignorable Int {
  claim identical(@objects, old @objects) and identical(@lines.get(result), some(line))
  claim not (old @lines).has(result) and same_other_lines(old self, self, result)
  claim identical(@used, old @used)

  id = @next_id
  @next_id += 1
  @lines[id] = line
  id
}

// Removes a line. Its pieces fall in the river, and nothing else moves.
pub fn Yard.rub_out(edit self, line: Int, now: F64) {
  claim not @lines.has(line) and same_other_lines(old self, self, line)
  claim every id, object in old @objects {
    identical(@objects.get(id), some(without_line(object, line, now)))
  }

  claim every id, _ in @objects { (old @objects).has(id) }
  claim identical(@used, old @used)

  // This only repeats part of the above, but the prover's search is much longer without it.
  claim if (old self).is_crane_empty() { @is_crane_empty() }

  for _, edit object in @objects {
    if object.fit() is some(fit) and fit.stretch.line == line {
      object.place = :river(Drift.falling(fit.pose, now))
    }
  }

  @lines.retain((id, _) => id != line)
}

spec fn without_line(object: Object, line: Int, now: F64) -> Object {
  fit = object.fit() else return object
  if fit.stretch.line != line { return object }
  Object { scrap: object.scrap, place: :river(Drift.falling(fit.pose, now)) }
}

// The stretches that nothing has been lifted for.
pub fn Yard.gaps(self) -> List<Stretch> {
  // The crane overlooks no chalk, and is never sent to fill what's taken.
  claim every spot: Spot {
    is_taken = any _, object in @objects { object.fit() is some(fit) and fit.stretch.has(spot) }
    layers(result, spot) == Int(is_drawn(@lines, spot) and not is_taken)
  }

  var taken = List<Stretch>()
  for _, object in @objects {
    if object.fit() is some(fit) { taken.push(fit.stretch) }
  }

  prove every _, object in @objects {
    if object.fit() is some(fit) { taken.has(fit.stretch) }
  }

  prove every stretch in taken {
    any _, object in @objects { object.fit()?.stretch == stretch }
  }

  uncovered(@lines, taken)
}
