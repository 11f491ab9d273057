// The stage, where a tune is heard and written down.
import browser
import ../player
import ../rules/round { Round }
import ../rules/wording
import ../saved
import ../session
import ./comparison { Comparison }
import ./controls { Controls }
import ./draft { Draft }
import ./findings { Findings }
import ./keyboard { Keyboard }
import ./standing { EarPanel, MemoryPanel }

pub view Practice() {
  <div class="practice">
    <Stage/>
    <aside>
      if session.marking is some(found) {
        <section class="panel">
          <h2>
            if session.current is none { "In this example" } else { "What happened" }
          </h2>
          <Findings
            source={:stage}
            found={found}
            names={session.names}
            tempo={saved.settings.tempo}
          />
        </section>
      }
      <MemoryPanel memory={saved.progress.memory}/>
      <EarPanel
        ear={saved.progress.ear}
        chosen={session.chosen_leap}
        on.choose={session.choose_leap(value)}
      />
    </aside>
  </div>
}

view Stage() {
  // A click leaves the focus on the stage and not on a button, so that Enter still checks the
  // answer. Scrolling to the stage would pull the button from under the press.
  <section
    id="stage"
    class="stage dark"
    aria-label="Stage"
    tabindex="-1"
    on.mousedown.prevent={document.get_element_by_id("stage")?.focus(prevent_scroll: true)}
  >
    <header>
      // This element stays for the whole visit, so that a screen reader announces each change.
      <hgroup role="status"><Heading/></hgroup>
      if session.current is some(round) { <Facts round={round}/> }
    </header>
    <Board/>
    <Keyboard
      names={session.names}
      lit={player.pressed}
      is_locked={player.is_listening}
      on.press={session.press(value)}
    />
    if player.is_silent {
      <p class="alert warning" role="alert">
        "This browser can't make sound, so there's nothing to hear."
      </p>
    }
    <Controls/>
  </section>
}

view Board() {
  if session.marking is some(found) {
    <Comparison source={:stage} found={found} names={session.names}/>
  } else if session.current is some(round) {
    <Draft
      round={round}
      names={session.names}
      played={player.played(:stage)}
      written={player.written(:stage)}
      on.select={session.select(value)}
    />
  }
}

view Facts(round: Round) {
  live listens = round.listens.with_noun("listen", "listens")

  <p class="facts">"{round.key.title()} · {round.tune.notes.size} notes · {@listens}"</p>
}

view Heading() {
  match (session.current, session.marking) {
    (none, _) => {
      <h2>"Hear a tune, then play it back"</h2>
      <p>"Here's an example. {session.example.moral}"</p>
    }
    (some(round), none) => <Prompt round={round}/>
    (some(round), some(found)) => {
      <h2>{wording.verdict(found)}</h2>
      <p>"{wording.tally(found)} It was composed around {wording.a_leap(round.tune.leap)}."</p>
    }
  }
}

view Prompt(round: Round) {
  if not player.is_listening {
    <h2>"Your turn"</h2>
    <p>{advice(round)}</p>
  } else if player.played(:stage) is none {
    <h2>"Here's the key"</h2>
    <p>"It ends on {session.names.of(0)}, the lowest bar."</p>
  } else {
    <h2>"Listen"</h2>
    <p>"Hold on to all {round.tune.notes.size} notes."</p>
  }
}

fn advice(round: Round) -> Text {
  missing = round.tune.notes.size - round.answer.size
  if round.is_full() {
    return "There's no room for more. Undo a note, or check your answer."
  }

  if missing < 0 {
    return "That's {(-missing).with_noun("note", "notes")} more than the tune had."
  }

  if missing == 0 and round.answer.has(none) {
    return "Fill in a blank if its note comes back to you. Check when you're ready."
  }

  if missing == 0 {
    return "That's as many notes as the tune had. Check it when you're ready."
  }

  "Play your best try at each note you remember. Leave a blank for a lost one."
}
