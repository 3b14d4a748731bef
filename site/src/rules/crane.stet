// The crane's moves. Each takes the magnet from one point to another in a set time.
import math { pi }
import ./geometry { Point, Pose }
import ./layout
import ./planner { Job }
import ./scrap { Scrap }

const parked_y = 80.0
const least_seconds = 0.28
const units_per_second = 1900.0

pub type Duty = waiting | fetching(Job) | carrying(job: Job, picked_up: Pose) | welding(Job)

pub type Crane { pub readonly duty: Duty, from: Point, to: Point, since: F64 }

pub fn Crane.new() -> Crane {
  parked = Point(layout.width / 2.0, parked_y)
  Crane { duty: :waiting, from: parked, to: parked, since: 0.0 }
}

fn seconds_between(from: Point, to: Point) -> F64 {
  least_seconds + from.distance_to(to) / units_per_second
}

// When the magnet would reach a point, if it set off now.
pub fn Crane.arrival(self, to: Point, now: F64) -> F64 { now + seconds_between(@magnet(now), to) }

// Sets off from wherever the magnet is, even if that's partway through another move.
pub fn Crane.begin(edit self, duty: Duty, to: Point, now: F64) {
  self = Crane { duty, from: @magnet(now), to, since: now }
}

pub fn Crane.park(edit self, now: F64) { @begin(:waiting, Point(@magnet(now).x, parked_y), now) }

// How much of this move's time has passed, from 0 to 1.
pub fn Crane.progress(self, now: F64) -> F64 {
  min((now - @since) / seconds_between(@from, @to), 1.0)
}

fn Crane.eased(self, now: F64) -> F64 { (1.0 - (@progress(now) * pi).cos()) / 2.0 }

// The magnet rises on its way, more so on a long trip.
pub fn Crane.magnet(self, now: F64) -> Point {
  direct = @from.toward(@to, @eased(now))
  rise = 0.15 * (@to.x - @from.x).abs() * (@eased(now) * pi).sin()
  Point(direct.x, max(direct.y - rise, min(direct.y, parked_y)))
}

// A load flips as it jumps to the magnet, and then turns the short way round as it travels.
pub fn Crane.load_pose(self, scrap: Scrap, now: F64) -> Pose? {
  :carrying(job, picked_up) = @duty else return none
  turn = (job.fit.pose.degrees - picked_up.degrees + 180.0).floor_mod(360.0) - 180.0
  turned = Pose {
    ..job.fit.pose,
    at: Point(0.0, 0.0),
    degrees: picked_up.degrees + turn * @eased(now),
  }

  Pose { ..turned, at: @magnet(now) - scrap.grip_in(turned) }
}
