// The drawings on the progress screen.
import ../rules/ear { Ear }
import ../rules/progress { Entry }
import ../rules/scale { Distance, Leap, longest_melody, top_note }
import ../rules/summary { Confusion, KindCount }
import ../rules/wording
import ./ladder { percent }

const tunes_charted = 40

// Each leap has a bar of its true size, with a dot for each size that it was written as. So the
// dots of a shrunk leap are inside its bar.
pub view LeapChart(ear: Ear) {
  <div class="leap-chart">
    <svg role="group" aria-label="How each leap was written">
      for size in -top_note..=top_note {
        y = percent(leap_height(size))
        <line class="rule" class.zero={size == 0} x1="0" x2="100%" y1={y} y2={y}/>
        <text class="axis" aria-hidden="true" x="-8" y={y}>{short_name(size)}</text>
      }
      for leap in scale.leaps {
        <rect
          class="true-size"
          x={percent(leap_middle(leap) - 2.4)}
          width="4.8%"
          y={percent(leap_height(max(leap, 0)))}
          height={percent(leap_height(0) - leap_height(leap.abs()))}
          rx="4"
        />
      }
      for dot in summary.confusions(ear) key (dot.played, dot.written) { <Dot dot={dot}/> }
    </svg>
  </div>
}

view Dot(dot: Confusion) {
  live is_right = dot.written == dot.played
  live outcome = if @is_right { "right" } else { "as {wording.a_leap(dot.written)}" }
  live label =
    "{wording.leap_name(dot.played)}, written {@outcome} {dot.count.with_noun("time", "times")}"

  <circle
    class="dot"
    class.right={@is_right}
    role="img"
    tabindex="0"
    aria-label={@label}
    data-tip={@label}
    cx={percent(leap_middle(dot.played))}
    cy={percent(leap_height(dot.written))}
    r={2.0 + 2.4 * F64(dot.count).sqrt()}
  />
}

fn leap_height(size: Int) -> F64 { 50.0 - 6.6 * F64(size) }

// The fourteen leaps are spread evenly, with no room left for a leap of 0.
fn leap_middle(leap: Leap) -> F64 {
  column = if leap < 0 { leap + top_note } else { leap + top_note - 1 }
  ladder.across(F64(column) + 0.5, scale.leaps.size)
}

fn short_name(size: Distance) -> Text {
  if size == 0 {
    "same"
  } else {
    "{wording.interval(size.abs())} {if size > 0 { "↑" } else { "↓" }}"
  }
}

pub view LengthChart(history: List<Entry>) {
  <ol class="length-chart" aria-label="The length of each tune">
    for entry in history[max(0, history.size - tunes_charted)..] key entry.number {
      length = entry.attempt.melody.size
      has_slipped = summary.has_slipped(entry)
      label = "Tune {entry.number}: {length} notes, {if has_slipped { "slipped" } else { "held" }}"
      <li
        class.slipped={has_slipped}
        style.height="{100 * length / longest_melody}%"
        aria-label={label}
        data-tip={label}
      >
        <span>"{length}"</span>
      </li>
    }
  </ol>
}

pub view KindChart(rows: List<KindCount>) {
  live most = rows.map(row => row.count).max() else 1

  <ul class="kind-chart">
    for row in rows {
      <li data-cause={row.kind.cause.name}>
        <span>{row.kind.label}</span>
        <span class="track"><span style.width="{100 * row.count / @most}%"></span></span>
        <strong>"{row.count}"</strong>
      </li>
    }
  </ul>
}
