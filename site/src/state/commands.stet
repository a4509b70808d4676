// The keyboard's shortcuts.
import page
import widgets/shortcuts
import ../rules/tree { NodeId }
import ./boxes
import ./hand
import ./playback
import ./workshop

pub table Command | keys: Str     | label: Str {
  play            | "p"           | "Play or pause"
  previous_tick   | ","           | "Previous tick"
  next_tick       | "."           | "Next tick"
  earlier         | "alt+up"      | "Move the box earlier"
  later           | "alt+down"    | "Move the box later"
  duplicate       | "d"           | "Duplicate the box"
  delete          | "delete"      | "Delete the box"
  cancel          | "escape"      | "Cancel a drag, or deselect"
  undo            | "mod+z"       | "Undo"
  redo            | "mod+shift+z" | "Redo"
  help            | "?"           | "Help"
}

pub const all = Command.all.map(id => shortcuts.Command { id, label: id.label, keys: id.keys })

// The key that a Mac calls Delete is Backspace.
const with_aliases = all + [shortcuts.Command { id: Command.delete, label: "", keys: "backspace" }]

pub var shows_help = false
var listener = shortcuts.Listener()

// This is remembered, since a button such as Next tick drops the focus when it's disabled.
var is_in_timeline = false

pub fn set_help(is_shown: Bool) { @shows_help = is_shown }
pub fn note_focus() { @is_in_timeline = page.exists(".timeline:focus-within") }

pub fn press(event: KeyEvent) {
  command = @listener.press(event, with_aliases) else return
  match command {
    :play => playback.play_or_pause()
    :previous_tick => playback.go_to(playback.now - 1)
    :next_tick => playback.go_to(playback.now + 1)
    :earlier => boxes.move_earlier(target() else return)
    :later => boxes.move_later(target() else return)
    :duplicate => duplicate(target() else return)
    :delete => boxes.remove(target() else return)
    :cancel => if hand.held is none { boxes.select(none) } else { hand.cancel() }
    :undo => workshop.take_back()
    :redo => workshop.redo()
    :help => set_help(true)
  }
}

// The keys act on the selected box, unless the focus is on something else that they might mean.
fn target() -> NodeId? {
  id = workshop.tree.nodes[try boxes.selected].id
  is_elsewhere = @is_in_timeline or page.exists(".box:focus:not(#box-{id}), [popover]:focus-within")
  if is_elsewhere { none } else { id }
}

// The copy is selected, so it needs the focus too if the next key is to act on it.
fn duplicate(id: NodeId) {
  if boxes.duplicate(id) is some(twin) { Window.focus("box-{twin}") }
}
