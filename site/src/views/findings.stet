// Lists an answer's mistakes, numbered as they are in the drawing.
import icons { Icon }
import ../player
import ../rules/diagnosis { Diagnosis }
import ../rules/scale { Names }
import ../rules/score { Tempo }
import ../rules/wording

pub view Findings(source: player.Source, found: Diagnosis, names: Names, tempo: Tempo) {
  if found.mistakes.is_empty() {
    <p class="all-right">
      <Icon name={icons.circle_check}/>"You heard every leap and kept every note."
    </p>
  } else {
    <ol class="findings">
      for i, mistake in found.mistakes key i {
        <li data-cause={mistake.kind.cause.name}>
          <span class="marker" aria-hidden="true">"{i + 1}"</span>
          <h3>{mistake.kind.label}</h3>
          <button
            class="small"
            aria-label="Compare mistake {i + 1}"
            aria-disabled={player.is_listening}
            on.click={player.play(source, score.contrast(names.key, tempo, found, mistake))}
          >
            <Icon name={icons.volume_2}/>"Compare"
          </button>
          <p>{wording.explain(found, mistake, names)}</p>
        </li>
      }
    </ol>
  }
}
