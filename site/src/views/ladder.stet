// Draws notes on a ladder that has a rung for each note of the row. Places are in percent, so that
// the drawing stretches to any size while its notes and words stay legible.
import ../rules/scale { Names, Note, is_do, top_note }

pub data Point { x: F64, y: F64 }

// Blanks have no pitch, so they hang under the ladder.
const blank_height = 104.0

// The middle of one column out of `count`, on a note's rung.
pub fn place(column: Int, count: Int, note: Note?) -> Point {
  Point { x: across(F64(column) + 0.5, count), y: note.map(rung_height) else blank_height }
}

pub fn across(columns: F64, count: Int) -> F64 { 100.0 * columns / F64(max(count, 1)) }

// The space above the top rung is for numbers and lights.
fn rung_height(note: Note) -> F64 { 93.0 - 10.5 * F64(note) }

pub fn percent(share: F64) -> Text { "{share.to_fixed(2)}%" }

pub view Ladder(names: Names, label: Str, children: view()) {
  <div class="ladder">
    <svg role="img" aria-label={label}>
      for note in 0..=top_note {
        y = percent(rung_height(Note(note)))
        <line class="rung" class.home={is_do(Note(note))} x1="0" x2="100%" y1={y} y2={y}/>
        <text class="rung-name" x="-10" y={y}>{names.of(Note(note))}</text>
      }
      children()
    </svg>
  </div>
}

pub view Link(from: Point, to: Point, ...line) {
  <line x1={percent(from.x)} y1={percent(from.y)} x2={percent(to.x)} y2={percent(to.y)} .../>
}

// A note or a blank that the listener wrote.
pub view Bead(at: Point, written: Note?, names: Names, is_lit: Bool, ...g) {
  <g class="bead" class.blank={written is none} class.lit={is_lit} ...>
    <circle cx={percent(at.x)} cy={percent(at.y)} r="14"/>
    <text x={percent(at.x)} y={percent(at.y)}>
      if written is some(note) { {names.of(note)} } else { "?" }
    </text>
  </g>
}
