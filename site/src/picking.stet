// Picking by hand: choosing an object from the river, and offering it to a place on a line.
import ./choice
import ./cursor
import ./notice
import ./pointer
import ./rules/geometry { Point }
import ./rules/ghost { ghost_at }
import ./rules/planner { Job }
import ./rules/pointing { Aim }
import ./rules/scrap { Scrap }
import ./studio

// The object that a click would choose, or cast off.
pub live aimed_object: Int? = if cursor.aim is some(at) { object_at(at) } else { none }

pub live chosen_scrap: Scrap? = if choice.chosen is some(id) {
  studio.works.yard.objects.get(id)?.scrap
} else {
  none
}

// Where the chosen object is being offered, and how it would be welded there.
pub live offered_at: Point? = if pointer.gesture is some(gesture) {
  pointer.landing(gesture.trail)
} else {
  cursor.aim
}

live place: Aim? = if choice.chosen is not none and @offered_at is some(at) {
  place_at(at)
} else {
  none
}

pub live ghost: Job? = if choice.chosen is some(id) and @place is some(place) {
  ghost_of(id, place)
} else {
  none
}

pub live is_misfit =
  @ghost is none and (@place is not none or (notice.is_misfit and pointer.gesture is none))

pub fn object_at(at: Point) -> Int? {
  pointing.object_at(studio.works.yard, studio.works.now, at, pointer.device.radius)
}

fn place_at(at: Point) -> Aim? {
  pointing.aim_at(studio.works.yard, at, pointer.device.radius)
}

fn ghost_of(id: Int, place: Aim) -> Job? {
  object = try studio.works.yard.objects.get(id)
  Job { id, fit: try ghost_at(studio.works.yard, object.scrap, place, studio.works.tolerance) }
}

// A tap chooses an object, but puts down one that's chosen, and casts off one that's moored.
pub fn tap_object(id: Int) {
  choice.set_tapped(if choice.tapped == id or studio.works.yard.is_moored(id) { none } else { id })
  studio.cancel_pick(id)
}

pub fn offer(id: Int, at: Point) {
  if place_at(at) is some(place) {
    if ghost_of(id, place) is some(job) {
      studio.pick(job)
    } else if choice.tapped == id {
      // It stays chosen, or the tap that tries another place would reject the piece there.
      return notice.show(:misfit)
    }
  }

  choice.set_tapped(none)
}
