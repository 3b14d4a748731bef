// The works that the page shows. This runs them, saves them, and keeps the chalk's history.
import storage
import extra/undo
import widgets/toasts
import ./choice
import ./rules/animals { Animal }
import ./rules/chalk { Line }
import ./rules/fit { Tolerance }
import ./rules/keepsake { Keepsake }
import ./rules/layout
import ./rules/planner { Job }
import ./rules/sculpture
import ./rules/works { Works }
import ./windows

// This is about six animals' worth. With much more, the page would begin to stutter.
const most_steps = 2500

live kept = storage.slot("sculpture", Keepsake {}, on.outside_change: follow_other_tab())

// The setting has a slot of its own, so that it's kept even while the sculpture isn't.
live setting = storage.slot("match", Tolerance.fair, on.outside_change: follow_other_setting())

// Until someone touches the opening fish, it's only passed to the other windows, and never loaded.
live fish =
  storage.slot("fish", Keepsake {}, shows_notice: false, on.outside_change: follow_other_fish())

pub var works = opening_works(new_seed(), @kept.found, @setting.value)

// Only the chalk can be undone. A piece that has fallen in the river is gone for good.
pub var history = undo.History<List<Line>>.new(max_steps: 100)

// Whether the person has put anything into this sculpture that they'd be sorry to lose.
pub var is_own_work = @kept.found is not none

pub var title = @kept.value.title
pub var is_paused = false
pub var is_hurrying = false

// What was saved when the crane last came to this window.
var handed_over: Keepsake? = none

var is_upright = is_window_upright()

live is_opening_fish = not @is_own_work and not @history.can_undo()

pub live frame = layout.frame(@is_upright, @works.yard.lines.values())
pub live wall = layout.wall_in(@frame)
pub live pieces = sculpture.pieces(@works.yard)
pub live bare_chalk = sculpture.bare_chalk(@works.yard)

fn new_seed() -> Int { Random.below(1_000_000_000) }

// A first visit opens on a fish that's already under way.
fn opening_works(seed: Int, saved: Keepsake?, tolerance: Tolerance) -> Works {
  var begun = Works(seed, yard: (saved else Keepsake {}).rebuild())
  begun.set_tolerance(tolerance)
  if saved is not none { return begun }

  begun.redraw(Animal.fish.lines())
  for _ in 0..100 { begun.advance(0.2) }
  begun
}

task run_the_works {
  run while windows.has_crane and not @is_paused and choice.chosen is none

  var last_frame = await Window.next_frame()
  loop {
    this_frame = await Window.next_frame()

    // A hidden tab gets no frames, so a long gap counts as a short one.
    seconds = min(this_frame - last_frame, 250.0) / 1000.0
    for _ in 0..(if @is_hurrying { 3 } else { 1 }) { @works.advance(seconds) }
    last_frame = this_frame
  }
}

fn is_window_upright() -> Bool {
  (width, height) = Window.size()
  width < height
}

task watch_window {
  loop {
    await Window.wait_for(["resize"])
    @is_upright = is_window_upright()
  }
}

task keep_crane_in_sight {
  restart on @wall

  @works.set_reach(@wall)
}

// A window without the crane has nothing new to save, and could only write over the crane's work.
task keep_saved {
  run while windows.has_crane
  restart on @pieces, @works.yard.lines, @title, @is_opening_fish

  save()
}

fn save() {
  keepsake = Keepsake(@works.yard, title: @title)
  if @is_opening_fish { @fish.set(keepsake) } else { @kept.set(keepsake) }
}

// Every object gets a new id, so whatever was being chosen is put down.
fn take_in(keepsake: Keepsake) {
  choice.put_down()
  @works.replace_yard(keepsake.rebuild())
}

// Without this, a tab that was left open would save its old sculpture over a newer one.
fn follow_other_tab() {
  // Another crane can weld its load in the moment before it hears that it has been relieved. That's
  // refused just once, so that two windows can't go on refusing each other.
  if windows.has_crane and @handed_over is some(given) and @kept.value.only_welds_more_than(given) {
    @handed_over = none
    return save()
  }

  before = drawing()
  take_in(@kept.value)
  @title = @kept.value.title
  @is_own_work = true

  // Undo would otherwise erase what was drawn in the other tab.
  if drawing() != before { @history.clear() }
}

fn follow_other_fish() {
  if windows.has_crane or not @is_opening_fish { return }
  if @fish.found is some(saved) { take_in(saved) }
}

fn follow_other_setting() { @works.set_tolerance(@setting.value) }

// A window that was frozen has heard nothing meanwhile, so this looks at what's saved.
pub fn receive_crane() {
  @kept.read_again()
  @fish.read_again()
  @setting.read_again()
  @handed_over = @kept.value
  @works.replan()
}

// Only what's welded stays, so the load and the picks go. So does the pause, since pieces may now
// arrive.
pub fn give_up_crane() {
  take_in(Keepsake(@works.yard))
  @is_paused = false
}

pub fn set_title(title: Str) {
  @title = title
  @is_own_work = true
}

pub fn toggle_pause() { @is_paused = not @is_paused }
pub fn toggle_hurry() { @is_hurrying = not @is_hurrying }

pub fn set_tolerance(tolerance: Tolerance) {
  @works.set_tolerance(tolerance)
  @setting.set(tolerance)
}

fn drawing() -> List<Line> { @works.yard.lines.values() }

fn change_drawing(lines: [Line]) {
  before = drawing()
  @works.redraw(lines)
  if drawing() != before { @history.record(before) }
  @is_own_work = true
}

pub fn draw(line: Line) {
  if sculpture.steps_drawn(@works.yard) + line.steps() > most_steps {
    return toasts.show("There isn't enough chalk left for that line.", kind: :warning)
  }

  change_drawing(drawing() + [line])
}

pub fn rub_out(line: Line) { change_drawing(drawing().filter(other => other != line)) }

pub fn reject(id: Int) {
  @works.reject(id)
  @is_own_work = true
}

pub fn turn(id: Int) {
  if @works.turn(id) { @is_own_work = true }
}

pub fn pick(ghost: Job) {
  @works.pick(ghost.id, ghost.fit)
  @is_own_work = true
}

pub fn cancel_pick(id: Int) { @works.cancel_pick(id) }

pub type Direction = back | forward

// Undoes or redoes one change to the chalk.
pub fn retrace(direction: Direction) {
  lines = take_step(edit @history, direction, drawing())
  @works.redraw(lines)
  @is_own_work = true
}

fn take_step(
  edit steps: undo.History<List<Line>>,
  direction: Direction,
  take lines: List<Line>,
) -> List<Line> {
  if direction == :back { steps.undo(edit lines) } else { steps.redo(edit lines) }
  lines
}

// Whether that step would take several lines from someone's work, and metal with them.
pub fn would_scrap(direction: Direction) -> Bool {
  var trial = copy @history
  staying = take_step(edit trial, direction, drawing())
  going = @works.yard.lines.filter((_, line) => not staying.has(line))
  @is_own_work and going.size > 1 and @pieces.any(piece => going.has(piece.fit.stretch.line))
}

pub fn start_over(lines: [Line]) {
  // The wall is cleared first, so that choosing the same animal again builds it afresh.
  @history.record(drawing())
  @works.redraw([])
  @works.redraw(lines)
  @title = ""
  @is_own_work = false
}
