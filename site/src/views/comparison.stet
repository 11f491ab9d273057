// Draws an answer over its tune, column by column as they were aligned.
import ../player
import ../rules/column { Column }
import ../rules/diagnosis { Diagnosis, Mistake }
import ../rules/scale { Names, Note }
import ../rules/score { Voice }
import ../rules/wording
import ./ladder { Bead, Ladder, Link, Point, across, percent, place }

// A note of the tune, or a note or a blank of the answer, with the column that it's in.
data Spot { at: Point, note: Note?, column: Column }

fn spots(columns: [Column], voice: Voice) -> List<Spot> {
  var found = List<Spot>()
  for i, column in columns {
    if not voice.is_in(column) { continue }
    note = voice.note_in(column)
    found.push(Spot { at: place(i, columns.size, note), note, column })
  }

  found
}

// No line goes into, out of or across a blank.
fn neighbors(voice: [Spot]) -> List<(Spot, Spot)> {
  var pairs = List<(Spot, Spot)>()
  for i in 1..voice.size { pairs.push((voice[i - 1], voice[i])) }
  pairs.filter(((from, to)) => from.note is not none and to.note is not none)
}

fn spell(voice: [Spot], names: Names) -> Text {
  if voice.is_empty() { "nothing" } else { wording.spell(voice.map(spot => spot.note), names) }
}

pub view Comparison(source: player.Source, found: Diagnosis, names: Names) {
  live tune = spots(found.columns, :played)
  live answer = spots(found.columns, :written)

  <div class="board">
    <Ladder
      names={names}
      label="The tune was {spell(@tune, names)}. You wrote {spell(@answer, names)}."
    >
      for i, mistake in found.mistakes key i {
        <Band mistake={mistake} number={i + 1} count={found.columns.size}/>
      }
      for i, (from, to) in neighbors(@tune) key i {
        <Link class="tune-link" from={from.at} to={to.at}/>
      }
      for i, (from, to) in neighbors(@answer) key i {
        <Link
          class="answer-link"
          data-mark={link_mark(from.column, to.column)}
          from={from.at}
          to={to.at}
        />
      }
      for i, spot in @tune key i {
        <Ring spot={spot} names={names} is_lit={player.played(source) == i}/>
      }
      for i, spot in @answer key i {
        <Bead
          class="note"
          data-mark={spot.column.mark.name}
          at={spot.at}
          written={spot.note}
          names={names}
          is_lit={player.written(source) == i}
        />
      }
    </Ladder>
    <Legend/>
  </div>
}

// The line into a note is colored by its leap, so a carried note has a right line. One that comes
// from an extra note is never right, as it's only part of the leap.
fn link_mark(from: Column, to: Column) -> Text {
  if from.mark != :extra and to.leap is some(leap) and leap.written == leap.played {
    return "right"
  }

  if to.mark == :wrong { "wrong" } else { "unjudged" }
}

view Band(mistake: Mistake, number: Int, count: Int) {
  live middle = percent(across(F64(mistake.start + mistake.end) / 2.0, count))

  <g class="band" data-cause={mistake.kind.cause.name}>
    <rect
      x={percent(across(F64(mistake.start) + 0.06, count))}
      width={percent(across(F64(mistake.end - mistake.start) - 0.12, count))}
      height="100%"
      rx="10"
    />
    <circle cx={@middle} cy="6.5%" r="10"/>
    <text x={@middle} y="6.5%">"{number}"</text>
  </g>
}

// A note that was played. A right answer's bead sits inside it, and has the name.
view Ring(spot: Spot, names: Names, is_lit: Bool) {
  <g class="ring" class.lit={is_lit}>
    <circle cx={percent(spot.at.x)} cy={percent(spot.at.y)} r="16"/>
    if spot.column.mark != :right and spot.note is some(note) {
      <text x={percent(spot.at.x)} y={percent(spot.at.y)}>{names.of(note)}</text>
    }
  </g>
}

view Legend() {
  <ul class="legend" aria-label="Legend">
    <li data-mark="played">"The tune"</li>
    <li data-mark="right">"Right"</li>
    <li data-mark="carried">"Right leap, off pitch"</li>
    <li data-mark="wrong">"Wrong"</li>
    <li data-mark="extra">"Extra"</li>
  </ul>
}
