// How things float. Where an object is follows from the time, so nothing is moved frame by frame.
import ./geometry { Point, Pose }
import ./layout

pub data Lane { y: F64, speed: F64 }

pub const lanes: List<Lane> = [
  Lane { y: 600.0, speed: 38.0 },
  Lane { y: 646.0, speed: 50.0 },
  Lane { y: 694.0, speed: 58.0 },
  Lane { y: 743.0, speed: 46.0 },
]

// What's sent back lands in the fastest water, which soon carries it out of sight.
const race = Lane { y: 670.0, speed: 120.0 }
const fall_seconds = 0.8

// Objects come and go this far outside the scene, where even the longest is hidden.
pub const margin = 110.0

// An object was at `x` at the time `since`. If it was sent back, it was then just starting to fall.
pub data Drift {
  lane: Lane,
  x: F64,
  since: F64,
  fell_from: Pose? = none,
  moored_at: F64? = none,
  // The seconds that it has spent at earlier moorings.
  delay: F64 = 0.0,
}

pub fn Drift.falling(from: Pose, now: F64) -> Drift {
  Drift { lane: race, x: from.at.x, since: now, fell_from: from }
}

// An object's own clock stops while it's moored, so it goes on from just where it was.
fn Drift.own_time(self, now: F64) -> F64 { (@moored_at else now) - @delay }

pub fn Drift.moored(self, now: F64) -> Drift { Drift { ..self, moored_at: @moored_at else now } }

pub fn Drift.cast_off(self, now: F64) -> Drift {
  since = @moored_at else return self
  Drift { ..self, moored_at: none, delay: @delay + (now - since) }
}

pub fn Drift.x_at(self, now: F64) -> F64 { @x + @lane.speed * max(@seconds_afloat(now), 0.0) }

pub fn Drift.is_gone(self, now: F64) -> Bool {
  @moored_at is none and @x_at(now) > layout.width + margin
}

// This is negative while the object is still falling.
pub fn Drift.seconds_afloat(self, now: F64) -> F64 {
  if @fell_from is none { @own_time(now) - @since } else { now - @since - fall_seconds }
}

pub fn Drift.pose(self, seed: Int, now: F64) -> Pose {
  if @fell_from is some(from) { return @tumble(from, now) }

  // The seed gives each object its own way of lying, and its own rhythm.
  phase = F64(seed % 628) / 100.0
  lie = F64(seed % 2) * 180.0 + F64(seed % 25) - 12.0
  time = @own_time(now)
  Pose {
    at: Point(@x_at(now), @lane.y + 3.0 * (time * 1.6 + phase).sin()),
    degrees: lie + 4.0 * (time * 0.9 + phase * 3.0).sin(),
  }
}

fn Drift.tumble(self, from: Pose, now: F64) -> Pose {
  fallen = min((now - @since) / fall_seconds, 1.0)
  afloat = max(@seconds_afloat(now), 0.0)
  bob = 16.0 * (-2.0 * afloat).exp() * (8.0 * afloat).sin()
  y = from.at.y + (@lane.y - from.at.y) * fallen * fallen + bob
  Pose { ..from, at: Point(@x_at(now), y), degrees: from.degrees + 110.0 * fallen + 6.0 * afloat }
}
