// The two things that shape the next tune: the listener's memory, and her troublesome leaps.
import ../rules/ear { Ear, most_trouble }
import ../rules/memory { Memory }
import ../rules/scale { Leap, longest_melody }
import ../rules/wording

const troubles_shown = 4

pub view MemoryPanel(memory: Memory) {
  <section class="panel memory">
    <header><h2>"Your memory"</h2><strong>"{memory.length} notes"</strong></header>
    <Pips filled={memory.length} total={longest_melody}/>
    <p class="muted">{outlook(memory)}</p>
  </section>
}

fn outlook(memory: Memory) -> Text {
  if memory.length == longest_melody { return "That's as long as the tunes get." }
  tunes = if memory.has_held_one { "one more tune" } else { "two tunes" }
  "Keep {tunes} in mind, within two listens, for longer ones. A misheard leap won't hold you back."
}

pub view EarPanel(ear: Ear, chosen: Leap?, on.choose: Leap?) {
  live troubles = ear.troubles()

  <section class="panel ear">
    <header><h2>"Your tricky leaps"</h2></header>
    if @troubles.is_empty() {
      <p class="muted">
        "None right now. When you mishear a leap, new tunes are composed around it."
      </p>
    } else {
      <ul>
        for leap in @troubles[..min(@troubles.size, troubles_shown)] {
          <li>
            <strong>{wording.leap_name(leap)}</strong>
            <Pips filled={ear.trouble(leap)} total={most_trouble}/>
            if ear.usual_miss(leap) is some(written) {
              <small class="muted">"written as {wording.a_leap(written)}"</small>
            }
          </li>
        }
      </ul>
      <p class="muted">
        if @troubles.size > troubles_shown { "And {@troubles.size - troubles_shown} more. " }
        if chosen is none { "New tunes feature these. " }
        "Each right hearing clears a dot."
      </p>
    }
    <label>
      "Compose the next tunes around"
      // No leap is 0, so that stands for leaving it to the page.
      <select value={Int(chosen else 0)} on.change={on.choose(Leap.of(value))}>
        <option value="0">"Whatever I need"</option>
        for leap in scale.leaps.reversed() {
          <option value="{leap}">{wording.leap_name(leap)}</option>
        }
      </select>
    </label>
  </section>
}

view Pips(filled: Int, total: Int) {
  <div class="pips" role="img" aria-label="{filled} of {total}">
    for i in 0..total { <span class.filled={i < filled}></span> }
  </div>
}
