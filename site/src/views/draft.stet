// Draws an answer as it's being written, and lets her select a place in it.
import ../rules/round { Round }
import ../rules/scale { Names }
import ../rules/wording
import ./ladder { Bead, Ladder, Link, across, percent, place }

// The lights along the top count out the tune without giving away its shape.
pub view Draft(round: Round, names: Names, played: Int?, written: Int?, on.select: Int) {
  live answer = round.answer
  live count = round.place_count()
  live spoken = wording.spell(@answer, names)

  <div class="board">
    <div class="sheet">
      <Ladder
        names={names}
        label={if @answer.is_empty() { "No notes yet" } else { "You wrote {@spoken}" }}
      >
        for i in 0..round.tune.notes.size {
          x = percent(across(F64(i) + 0.5, @count))
          <circle class="pulse" class.lit={played == i} cx={x} cy="7%" r="6"/>
        }
        for i in 1..@answer.size {
          (some(from), some(to)) = (@answer[i - 1], @answer[i]) else continue
          <Link class="path" from={place(i - 1, @count, from)} to={place(i, @count, to)}/>
        }
        for i, note in @answer key i {
          <Bead at={place(i, @count, note)} written={note} names={names} is_lit={written == i}/>
        }
      </Ladder>
      <Places round={round} names={names} on.select={on.select(value)}/>
    </div>
    <p class="selection" role="status">
      if round.selected < @count {
        "{describe(round, round.selected, names)}"
      } else {
        "Past the end. Select a place to change it."
      }
    </p>
  </div>
}

// Lies over the drawing, with a button for the whole height of each place. Left and Right go from
// one to the next, so Tab stops only at the one that's selected.
view Places(round: Round, names: Names, on.select: Int) {
  <div
    class="places"
    class.past-end={round.selected == round.place_count()}
    role="group"
    aria-label="Places in your answer"
  >
    for i in 0..round.place_count() {
      <button
        class="plain place"
        aria-label={describe(round, i, names)}
        aria-current={i == round.selected}
        tabindex={if i == round.selected { 0 } else { -1 }}
        on.click={on.select(i)}
      ></button>
    }
  </div>
}

// Such as "Place 2: sol".
fn describe(round: Round, at: Size, names: Names) -> Text {
  content = round.answer.get(at).map(written => wording.spell([written], names)) else "empty"
  "Place {at + 1}: {content}"
}
