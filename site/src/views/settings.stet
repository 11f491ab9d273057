import widgets/dialog
import ../rules/scale { Naming }
import ../rules/score { Tempo }
import ../saved { Settings }

pub view SettingsDialog(on.close) {
  live settings = saved.settings

  <dialog.Dialog aria-label="Settings" on.close={on.close()}>
    <h2>"Settings"</h2>
    <div class="stack">
      <label>
        "Note names"
        <select
          value={@settings.naming}
          on.change={saved.choose(Settings { ..@settings, naming: value })}
        >
          for naming in Naming.all { <option value={naming.name}>{naming.label}</option> }
        </select>
      </label>
      <label>
        "Tempo"
        <select
          value={@settings.tempo}
          on.change={saved.choose(Settings { ..@settings, tempo: value })}
        >
          for tempo in Tempo.all { <option value={tempo.name}>{tempo.label}</option> }
        </select>
      </label>
      <label>
        <input
          type="checkbox"
          role="switch"
          checked={@settings.writes_silently}
          on.change={saved.choose(Settings { ..@settings, writes_silently: checked })}
        />
        "Silent bars while I write, as in a dictation exam"
      </label>
      <label>
        <input
          type="checkbox"
          role="switch"
          checked={@settings.starts_and_ends_on_do}
          on.change={saved.choose(Settings { ..@settings, starts_and_ends_on_do: checked })}
        />
        "Start and end on do"
      </label>
    </div>
    <footer><button class="primary" on.click={on.close()}>"Done"</button></footer>
  </dialog.Dialog>
}
