// The buttons along the bottom of the stage.
import icons { Icon }
import ../player
import ../rules/examples { Example }
import ../rules/round { Round }
import ../session

pub view Controls() {
  <div class="controls">
    if session.current is some(round) { <RoundControls round={round}/> } else { <WelcomeControls/> }
  </div>
}

view WelcomeControls() {
  <div class="group examples" role="group" aria-label="Examples">
    for example in Example.all {
      <button aria-pressed={example == session.example} on.click={session.show_example(example)}>
        {example.label}
      </button>
    }
  </div>
  <button class="primary" on.click={session.start_tune()}><Icon name={icons.play}/>"Start"</button>
}

view RoundControls(round: Round) {
  live has_answer = not round.answer.is_empty()

  <Replays/>
  if round.is_handed_in {
    <button class="primary" on.click={session.start_tune()}>
      "Next tune"<Icon name={icons.arrow_right}/>
    </button>
  } else {
    <button aria-disabled={player.is_listening} on.click={session.leave_blank()}>
      <Icon name={icons.circle_question_mark}/>"Blank"
    </button>
    <button disabled={not @has_answer} on.click={session.undo()}>
      <Icon name={icons.delete}/>"Undo"
    </button>
    <button
      class="hand-in"
      class.primary={@has_answer}
      aria-disabled={player.is_listening}
      on.click={session.hand_in()}
    >
      if @has_answer { "Check" } else { "I lost it" }
    </button>
  }
}

view Replays() {
  <div class="group" role="group" aria-label="Listen again">
    <button
      aria-label="Hear the tune"
      aria-disabled={player.is_listening}
      on.click={session.hear_again()}
    >
      <Icon name={icons.rotate_ccw}/>"Tune"
    </button>
    <button
      aria-label="Hear the key"
      aria-disabled={player.is_listening}
      on.click={session.hear_key()}
    >
      <Icon name={icons.house}/>"Key"
    </button>
    <button
      aria-label="Hear yours"
      aria-disabled={player.is_listening or not session.can_hear_answer}
      on.click={session.hear_answer()}
    >
      <Icon name={icons.volume_2}/>"Yours"
    </button>
  </div>
}
