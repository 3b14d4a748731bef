// Which object in the river is chosen. It's apart from picking.stet so that the studio can use it.
import ./pointer

// An object that's tapped stays chosen until it's picked or put down.
pub var tapped: Int? = none

// One that's dragged is chosen only while it's held.
pub live chosen: Int? = if pointer.gesture?.object is some(id) { id } else { @tapped }

pub fn set_tapped(id: Int?) { @tapped = id }

// Stops choosing, but leaves alone a line that's being drawn.
pub fn put_down() {
  if @chosen is none { return }
  pointer.abandon()
  @tapped = none
}
