// A melody ear trainer. The rules are in rules/, and the drawings in views/.
import icons { Icon }
import widgets/dialog
import widgets/tabs
import widgets/tooltips
import ./keys
import ./player
import ./saved
import ./speaker { Speaker, WebAudio }
import ./views/help { HelpDialog }
import ./views/overview { Overview }
import ./views/practice { Practice }
import ./views/settings { SettingsDialog }

must only panic explicitly

with Speaker = WebAudio {}

claim before saved.erase_progress() { dialog.confirm returned true }

// Every sound goes through the player, and only Start over has it cut off a listen.
claim never uses Speaker except [player.sound]
claim before player.cut_off() { dialog.confirm returned true }

table Screen | label: Str {
  practice   | "Practice"
  progress   | "Progress"
}

type Popup = help | settings

view Page() {
  var screen = Screen.practice
  var popup: Popup? = none

  <div class="page" on.keydown={if @screen == :practice { keys.handle(event) }}>
    <header class="masthead">
      <h1><Icon name={icons.ear}/>"Play Back the Tune"</h1>
      <tabs.Tabs
        id="screens"
        aria-label="Screens"
        items={Screen.all}
        selected={@screen}
        on.select={@screen = value}
      >
        view label(screen) { {screen.label} }
      </tabs.Tabs>
      <button
        class="ghost icon"
        aria-label="How it works"
        data-tip="How it works"
        on.click={@popup = :help}
      >
        <Icon name={icons.circle_question_mark}/>
      </button>
      <button
        class="ghost icon"
        aria-label="Settings"
        data-tip="Settings"
        on.click={@popup = :settings}
      >
        <Icon name={icons.sliders_horizontal}/>
      </button>
    </header>
    <main>
      if saved.is_progress_unreadable {
        <p class="alert warning" role="alert">
          "Your saved progress couldn't be read, so you're starting afresh."
        </p>
      }
      <tabs.Panel id="screens">
        match @screen {
          :practice => <Practice/>
          :progress => <Overview progress={saved.progress}/>
        }
      </tabs.Panel>
    </main>
    match @popup {
      some(:help) => <HelpDialog on.close={@popup = none}/>
      some(:settings) => <SettingsDialog on.close={@popup = none}/>
      none => {}
    }
    <dialog.ConfirmDialog/>
    <tooltips.Tooltips/>
  </div>
}
