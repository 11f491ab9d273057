// The stage, where a tune is heard and written down.
import icons { Icon }
import ../player
import ../rules/diagnosis { Diagnosis }
import ../rules/round { Round }
import ../rules/wording
import ../saved
import ../session
import ./comparison { Comparison }
import ./findings { Findings }
import ./keyboard { Keyboard }
import ./ladder { Draft }
import ./standing { EarPanel, MemoryPanel }

pub view Practice() {
  <div class="practice">
    <Stage/>
    <aside>
      if session.marking is some(found) {
        <section class="panel">
          <h2>"What happened"</h2>
          <Findings found={found} names={session.names} on.compare={session.compare(value)}/>
        </section>
      }
      <MemoryPanel memory={saved.progress.memory}/>
      <EarPanel ear={saved.progress.ear}/>
    </aside>
  </div>
}

view Stage() {
  <section class="stage dark" aria-label="Stage">
    match (session.current, session.marking) {
      (some(round), some(found)) => <Marked round={round} found={found}/>
      (some(round), none) => <Writing round={round}/>
      else => {}
    }
    <Keyboard
      names={session.names}
      lit={player.pressed}
      is_locked={session.is_listening}
      on.press={session.press(value)}
    />
    if player.is_silent {
      <p class="alert warning" role="alert">
        "This browser can't make sound, so there's nothing to hear."
      </p>
    }
    <Controls/>
  </section>
}

view Marked(round: Round, found: Diagnosis) {
  <header>
    <hgroup role="status">
      <h2>{wording.verdict(found)}</h2>
      <p>"{wording.tally(found)} It was composed around {wording.a_leap(round.tune.leap)}."</p>
    </hgroup>
    <Facts round={round}/>
  </header>
  <Comparison found={found} names={session.names}/>
}

view Writing(round: Round) {
  <Prompt round={round}/>
  <Draft
    answer={round.answer}
    length={round.tune.notes.size}
    names={session.names}
    played={player.played}
    written={player.written}
  />
}

view Facts(round: Round) {
  live listens = round.listens.with_noun("listen", "listens")

  <p class="facts">"{round.key.title()} · {round.tune.notes.size} notes · {@listens}"</p>
}

view Controls() {
  <div class="controls">
    match session.current {
      none => <button class="primary" on.click={session.start_tune()}>
        <Icon name={icons.play}/>"Start"
      </button>
      some(round) => {
        has_answer = not round.answer.is_empty()
        <Replays has_answer={has_answer}/>
        if round.is_handed_in {
          <button class="primary" on.click={session.start_tune()}>
            "Next tune"<Icon name={icons.arrow_right}/>
          </button>
        } else {
          <button disabled={not has_answer} on.click={session.erase_last()}>
            <Icon name={icons.delete}/>"Undo"
          </button>
          <button
            class.primary={has_answer}
            aria-disabled={session.is_listening}
            on.click={session.hand_in()}
          >
            if has_answer { "Check" } else { "I lost it" }
          </button>
        }
      }
    }
  </div>
}

view Prompt(round: Round) {
  live length = round.tune.notes.size

  <header>
    <hgroup role="status">
      if not session.is_listening {
        <h2>"Your turn"</h2>
        <p>{advice(round)}</p>
      } else if player.played is none {
        <h2>"Here's the key"</h2>
        <p>"It ends on {session.names.of(0)}, the lowest bar."</p>
      } else {
        <h2>"Listen"</h2>
        <p>"Hold on to all {@length} notes."</p>
      }
    </hgroup>
    <Facts round={round}/>
  </header>
}

fn advice(round: Round) -> Text {
  missing = round.tune.notes.size - round.answer.size
  if round.is_full() {
    return "There's no room for more. Undo a note, or check your answer."
  }

  if missing < 0 {
    return "That's {(-missing).with_noun("note", "notes")} more than the tune had."
  }

  if missing == 0 {
    return "That's as many notes as the tune had. Check it when you're ready."
  }

  "Play it back on the bars. If you've lost a part, skip it and carry on."
}

view Replays(has_answer: Bool) {
  <div class="replays" role="group" aria-label="Listen again">
    <button
      aria-label="Hear the tune"
      aria-disabled={session.is_listening}
      on.click={session.hear_again()}
    >
      <Icon name={icons.rotate_ccw}/>"Tune"
    </button>
    <button
      aria-label="Hear the key"
      aria-disabled={session.is_listening}
      on.click={session.hear_key()}
    >
      <Icon name={icons.house}/>"Key"
    </button>
    <button
      aria-label="Hear yours"
      aria-disabled={session.is_listening or not has_answer}
      on.click={if has_answer { session.hear_answer() }}
    >
      <Icon name={icons.volume_2}/>"Yours"
    </button>
  </div>
}
