// What the buttons and the keyboard can do, and when they ask first.
import widgets/dialog
import widgets/shortcuts { Command }
import ./hand
import ./rules/chalk { Line }
import ./studio { Direction }

pub type Deed = chalk | sponge | turn | undo | redo | clear | pause | hurry | unveil | help

pub const all: List<Command<Deed>> = [
  Command { id: :chalk, label: "Chalk", keys: "c" },
  Command { id: :sponge, label: "Sponge", keys: "s" },
  Command { id: :turn, label: "Turn", keys: "t" },
  Command { id: :undo, label: "Undo line", keys: "mod+z" },
  Command { id: :redo, label: "Redo line", keys: "mod+shift+z" },
  Command { id: :clear, label: "Clear wall" },
  Command { id: :pause, label: "Pause", keys: "p" },
  Command { id: :hurry, label: "Triple speed", keys: "f" },
  Command { id: :unveil, label: "Unveil", keys: "u" },
  Command { id: :help, label: "Help", keys: "?" },
]

pub type Panel = gallery | help

// The dialog that's open.
pub var panel: Panel? = none

pub fn close_panel() { @panel = none }

pub fn label(deed: Deed) -> Text {
  all.first_where(command => command.id == deed)?.label else panic("a deed has no command")
}

pub fn is_possible(deed: Deed) -> Bool {
  match deed {
    :undo => studio.history.can_undo()
    :redo => studio.history.can_redo()
    :clear => not studio.works.yard.lines.is_empty()
    :unveil => not studio.pieces.is_empty()
    else => true
  }
}

pub fn run(deed: Deed) {
  if not is_possible(deed) { return }
  match deed {
    :chalk => hand.take_tool(:chalk)
    :sponge => hand.take_tool(:sponge)
    :turn => hand.take_tool(:turn)
    :undo => retrace(:back)
    :redo => retrace(:forward)
    :clear => start_over([])
    :pause => studio.toggle_pause()
    :hurry => studio.toggle_hurry()
    :unveil => @panel = :gallery
    :help => @panel = :help
  }
}

action retrace(direction: Direction) {
  skip if running

  if studio.would_scrap(direction) {
    if not await agrees_to_scrap() { return }
  }

  // This works the step out again, since another tab may have drawn while the question was open.
  studio.retrace(direction)
}

pub action start_over(lines: List<Line>) {
  skip if running

  if studio.is_own_work and not studio.pieces.is_empty() {
    if not await agrees_to_scrap() { return }
  }

  hand.take_tool(:chalk)
  studio.start_over(lines)
}

fn agrees_to_scrap() -> Bool {
  await dialog.confirm(
    "Scrap this sculpture?",
    detail: "Its pieces will fall in the river. Only the chalk can be brought back.",
    accept: "Scrap it",
    decline: "Keep it",
    is_destructive: true,
  )
}
