// The row of scale notes, drawn as the bars of a glockenspiel.
import ../rules/scale { Names, Note, top_note }

// Locked bars only look so. It's the session that refuses their presses.
pub view Keyboard(names: Names, lit: Note?, is_locked: Bool, on.press: Note) {
  <div class="keyboard" role="group" aria-label="Scale notes">
    for note in 0..=top_note {
      <button
        class="plain bar"
        class.lit={lit == Note(note)}
        style.height="{100 - 4 * note}%"
        aria-label={names.of(Note(note))}
        aria-disabled={is_locked}
        on.click={on.press(Note(note))}
      >
        <span class="name">{names.of(Note(note))}</span>
        if names.naming != :numbers { <span class="digit">{note + 1}</span> }
      </button>
    }
  </div>
}
