// The keyboard shortcuts. One list feeds both the keys and the help sheet.
import widgets/shortcuts { Command }
import ./rules/scale { Note, top_note }
import ./session

pub type Shortcut = note(Note) | blank | previous | next | advance | undo | tune | key | yours

pub const controls: List<Command<Shortcut>> = [
  Command { id: :blank, label: "Leave a blank", keys: "0" },
  Command { id: :previous, label: "Select the place before", keys: "left" },
  Command { id: :next, label: "Select the next place", keys: "right" },
  Command { id: :advance, label: "Start, check, or go on", keys: "enter" },
  Command { id: :undo, label: "Undo a note", keys: "backspace" },
  Command { id: :tune, label: "Hear the tune", keys: "t" },
  Command { id: :key, label: "Hear the key", keys: "k" },
  Command { id: :yours, label: "Hear yours", keys: "y" },
]

const notes: List<Command<Shortcut>> = List.filled_by(top_note + 1, i => Command {
  id: :note(Note(i)),
  label: "Note {i + 1}",
  keys: shortcuts.Keys("{i + 1}"),
})

var listener = shortcuts.Listener()

pub fn handle(event: KeyEvent) {
  // Someone who has tabbed to a button expects Enter to press it.
  if event.key == "Enter" and not Window.find("button:focus", "class").is_empty() { return }

  // The arrows also move between the screens' tabs, and only a draft has places to select.
  if event.key is "ArrowLeft" | "ArrowRight" {
    if not session.is_writing or not Window.find("[role=tab]:focus", "role").is_empty() { return }
  }

  shortcut = @listener.press(event, notes + controls) else return

  // A key that's held down would fill the answer, or rush through the marking.
  if event.repeat and shortcut is not :undo | :previous | :next { return }

  // Enter would otherwise go to whichever button was used last.
  Window.focus("stage")

  match shortcut {
    :note(note) => session.press(note)
    :blank => session.leave_blank()
    :previous => session.select_previous()
    :next => session.select_next()
    :advance => session.advance()
    :undo => session.undo()
    :tune => session.hear_again()
    :key => session.hear_key()
    :yours => session.hear_answer()
  }
}
