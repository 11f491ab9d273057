// A melody ear trainer. The rules are in rules/, and the drawings in views/.
import icons { Icon }
import widgets/tooltips
import ./speaker { Speaker, WebAudio }
import ./views/practice { Practice }
import ./views/settings { SettingsDialog }

with Speaker = WebAudio {}

view Page() {
  var shows_settings = false

  <div class="page">
    <header class="masthead">
      <h1><Icon name={icons.ear}/>"Play Back the Tune"</h1>
      <button
        class="ghost icon"
        aria-label="Settings"
        data-tip="Settings"
        on.click={@shows_settings = true}
      >
        <Icon name={icons.sliders_horizontal}/>
      </button>
    </header>
    <main><Practice/></main>
    if @shows_settings { <SettingsDialog on.close={@shows_settings = false}/> }
    <tooltips.Tooltips/>
  </div>
}
