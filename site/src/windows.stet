// Which of the open windows has the crane. It's the one that was last opened, brought to the
// front, clicked or typed in.
import browser
import page
import storage
import ./studio

var this_window = page.uuid()

// If this can't be saved, then neither can the sculpture, which has a notice of its own.
live holder =
  storage.slot<Text?>("crane", none, shows_notice: false, on.outside_change: follow_holder())

pub live has_crane = @holder.value == @this_window

task watch_for_use {
  take_crane()
  window.on_focus(_ => take_crane())
  window.on_pageshow(_ => take_crane())
  document.on_visibilitychange(_ => if Window.is_visible() { take_crane() })
  window.on_pagehide(_ => leave_crane())

  // These run before the page's own handlers, so the crane is here by the time anything changes.
  window.on_pointerdown(_ => take_crane(), capture: true)
  window.on_pointerup(_ => take_crane(), capture: true)
  window.on_click(_ => take_crane(), capture: true)
  window.on_keydown(_ => take_crane(), capture: true)
  window.on_input(_ => take_crane(), capture: true)

  await until false
}

fn take_crane() {
  @holder.read_again()
  if not @has_crane { studio.receive_crane() }
  if not @has_crane or @holder.has_failed { @holder.set(@this_window) }
}

// Without this, the others would go on waiting for a window that has closed.
fn leave_crane() {
  @holder.read_again()
  if @has_crane { @holder.set(none) }
}

fn follow_holder() {
  if @holder.value is none and Window.is_visible() { return take_crane() }
  if not @has_crane { studio.give_up_crane() }
}
