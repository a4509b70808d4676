// The keyboard's shortcuts.
import widgets/shortcuts
import ./boxes
import ./hand
import ./playback
import ./workshop

pub table Command | keys: Str     | label: Str {
  play            | "p"           | "Play or pause"
  previous_tick   | ","           | "Previous tick"
  next_tick       | "."           | "Next tick"
  earlier         | "alt+up"      | "Move the box earlier"
  later           | "alt+down"    | "Move the box later"
  duplicate       | "d"           | "Duplicate the box"
  delete          | "delete"      | "Delete the box"
  cancel          | "escape"      | "Cancel a drag, or deselect"
  undo            | "mod+z"       | "Undo"
  redo            | "mod+shift+z" | "Redo"
  help            | "?"           | "Help"
}

pub const all = Command.all.map(id => shortcuts.Command { id, label: id.label, keys: id.keys })

// The key that a Mac calls Delete is Backspace.
const with_aliases = all + [shortcuts.Command { id: Command.delete, label: "", keys: "backspace" }]

pub var shows_help = false
var listener = shortcuts.Listener()

pub fn set_help(is_shown: Bool) { @shows_help = is_shown }

pub fn press(event: KeyEvent) {
  command = @listener.press(event, with_aliases) else return
  selected = boxes.selected.map(at => workshop.tree.nodes[at].id)
  match command {
    :play => playback.play_or_pause()
    :previous_tick => playback.go_to(playback.now - 1)
    :next_tick => playback.go_to(playback.now + 1)
    :earlier => boxes.move_earlier(selected else return)
    :later => boxes.move_later(selected else return)
    :duplicate => boxes.duplicate(selected else return)
    :delete => boxes.remove(selected else return)
    :cancel => if hand.held is none { boxes.select(none) } else { hand.cancel() }
    :undo => workshop.take_back()
    :redo => workshop.redo()
    :help => set_help(true)
  }
}
