// A melody ear trainer. The rules are in rules/, and the drawings in views/.
import ./player
import ./rules/scale { Names }
import ./rules/score
import ./speaker { Speaker, WebAudio }
import ./views/keyboard { Keyboard }

with Speaker = WebAudio {}

view Page() {
  live lit = if player.cue is some(:pressed(note)) { some(note) } else { none }

  <main class="stage">
    <h1>"Play Back the Tune"</h1>
    <Keyboard
      names={Names { naming: :syllables, key: :c }}
      lit={@lit}
      is_locked={false}
      on.press={player.play([score.single(:c, value)])}
    />
    <button on.click={player.play(score.cadence(:c))}>"Hear the key"</button>
  </main>
}
