// Draws notes on a ladder that has a rung for each note of the row. Places are in percent, so that
// the drawing stretches to any size while its notes and words stay legible.
import ../rules/round { Round }
import ../rules/scale { Names, Note, top_note }
import ../rules/wording

pub data Point { x: F64, y: F64 }

// Blanks have no pitch, so they hang under the ladder.
const blank_height = 104.0

// The middle of one column out of `count`, on a note's rung.
pub fn place(column: Int, count: Int, note: Note?) -> Point {
  Point { x: across(F64(column) + 0.5, count), y: note.map(rung_height) else blank_height }
}

pub fn across(columns: F64, count: Int) -> F64 { 100.0 * columns / F64(max(count, 1)) }

// The space above the top rung is for numbers and lights.
fn rung_height(note: Note) -> F64 { 93.0 - 10.5 * F64(note) }

pub fn percent(share: F64) -> Text { "{share.to_fixed(2)}%" }

pub view Ladder(names: Names, label: Str, children: view()) {
  <div class="ladder">
    <svg role="img" aria-label={label}>
      for note in 0..=top_note {
        y = percent(rung_height(Note(note)))
        <line class="rung" class.home={note is 0 | 7} x1="0" x2="100%" y1={y} y2={y}/>
        <text class="rung-name" x="-10" y={y}>{names.of(Note(note))}</text>
      }
      children()
    </svg>
  </div>
}

pub view Link(from: Point, to: Point, ...line) {
  <line x1={percent(from.x)} y1={percent(from.y)} x2={percent(to.x)} y2={percent(to.y)} .../>
}

// A note or a blank that the listener wrote.
pub view Bead(at: Point, written: Note?, names: Names, is_lit: Bool, ...g) {
  <g class="bead" class.blank={written is none} class.lit={is_lit} ...>
    <circle cx={percent(at.x)} cy={percent(at.y)} r="14"/>
    <text x={percent(at.x)} y={percent(at.y)}>
      if written is some(note) { {names.of(note)} } else { "?" }
    </text>
  </g>
}

// An answer as it's being written. The lights along the top count out the tune without giving away
// its shape.
pub view Draft(round: Round, names: Names, played: Int?, written: Int?, on.select: Int) {
  live answer = round.answer
  live count = round.place_count()
  live spoken = wording.spell(@answer, names)

  <div class="board">
    <div class="sheet">
      <Ladder
        names={names}
        label={if @answer.is_empty() { "No notes yet" } else { "You wrote {@spoken}" }}
      >
        for i in 0..round.tune.notes.size {
          x = percent(across(F64(i) + 0.5, @count))
          <circle class="pulse" class.lit={played == i} cx={x} cy="7%" r="6"/>
        }
        for i in 1..@answer.size {
          (some(from), some(to)) = (@answer[i - 1], @answer[i]) else continue
          <Link class="path" from={place(i - 1, @count, from)} to={place(i, @count, to)}/>
        }
        for i, note in @answer key i {
          <Bead at={place(i, @count, note)} written={note} names={names} is_lit={written == i}/>
        }
      </Ladder>
      <Places round={round} names={names} on.select={on.select(value)}/>
    </div>
    <p class="selection" role="status">
      if round.selected < @count {
        "{describe(round, round.selected, names)}"
      } else {
        "Past the end. Select a place to change it."
      }
    </p>
  </div>
}

// Lies over the drawing, with a button for the whole height of each place. Left and Right go from
// one to the next, so Tab stops only at the one that's selected.
view Places(round: Round, names: Names, on.select: Int) {
  <div
    class="places"
    class.past-end={round.selected == round.place_count()}
    role="group"
    aria-label="Places in your answer"
  >
    for i in 0..round.place_count() {
      <button
        class="plain place"
        aria-label={describe(round, i, names)}
        aria-current={i == round.selected}
        tabindex={if i == round.selected { 0 } else { -1 }}
        on.click={on.select(i)}
      ></button>
    }
  </div>
}

// Such as "Place 2: sol".
fn describe(round: Round, at: Size, names: Names) -> Text {
  content = round.answer.get(at).map(written => wording.spell([written], names)) else "empty"
  "Place {at + 1}: {content}"
}
