// What the buttons and the keyboard can do.
import widgets/shortcuts { Command }
import ./hand
import ./studio

pub type Deed = chalk | sponge | turn | undo | redo | clear | pause | hurry | unveil | help

pub const all: List<Command<Deed>> = [
  Command { id: :chalk, label: "Chalk", keys: "c" },
  Command { id: :sponge, label: "Sponge", keys: "s" },
  Command { id: :turn, label: "Turn", keys: "t" },
  Command { id: :undo, label: "Undo line", keys: "mod+z" },
  Command { id: :redo, label: "Redo line", keys: "mod+shift+z" },
  Command { id: :clear, label: "Clear wall" },
  Command { id: :pause, label: "Pause", keys: "p" },
  Command { id: :hurry, label: "Triple speed", keys: "f" },
  Command { id: :unveil, label: "Unveil", keys: "u" },
  Command { id: :help, label: "Help", keys: "?" },
]

pub type Panel = gallery | help

// The dialog that's open.
pub var panel: Panel? = none

pub fn close_panel() { @panel = none }

pub fn label(deed: Deed) -> Text {
  all.first_where(command => command.id == deed)?.label else panic("a deed has no command")
}

pub fn is_possible(deed: Deed) -> Bool {
  match deed {
    :undo => studio.history.can_undo()
    :redo => studio.history.can_redo()
    :clear => not studio.works.yard.lines.is_empty()
    :unveil => not studio.pieces.is_empty()
    else => true
  }
}

pub fn run(deed: Deed) {
  if not is_possible(deed) { return }
  match deed {
    :chalk => hand.pick_up(:chalk)
    :sponge => hand.pick_up(:sponge)
    :turn => hand.pick_up(:turn)
    :undo => studio.undo_line()
    :redo => studio.redo_line()
    :clear => studio.start_over([])
    :pause => studio.toggle_pause()
    :hurry => studio.toggle_hurry()
    :unveil => @panel = :gallery
    :help => @panel = :help
  }
}
