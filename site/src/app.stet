// A melody ear trainer. The rules are in rules/, and the drawings in views/.
import icons { Icon }
import widgets/tooltips
import ./keys
import ./speaker { Speaker, WebAudio }
import ./views/help { HelpDialog }
import ./views/practice { Practice }
import ./views/settings { SettingsDialog }

with Speaker = WebAudio {}

type Popup = help | settings

view Page() {
  var popup: Popup? = none

  <div class="page" on.keydown={keys.handle(event)}>
    <header class="masthead">
      <h1><Icon name={icons.ear}/>"Play Back the Tune"</h1>
      <button
        class="ghost icon"
        aria-label="How it works"
        data-tip="How it works"
        on.click={@popup = :help}
      >
        <Icon name={icons.circle_question_mark}/>
      </button>
      <button
        class="ghost icon"
        aria-label="Settings"
        data-tip="Settings"
        on.click={@popup = :settings}
      >
        <Icon name={icons.sliders_horizontal}/>
      </button>
    </header>
    <main><Practice/></main>
    match @popup {
      some(:help) => <HelpDialog on.close={@popup = none}/>
      some(:settings) => <SettingsDialog on.close={@popup = none}/>
      none => {}
    }
    <tooltips.Tooltips/>
  </div>
}
