import widgets/dialog
import widgets/shortcuts
import ../keys

pub view HelpDialog(on.close) {
  <dialog.Dialog class="help" aria-label="How it works" on.close={on.close()}>
    // With the focus on Done, a short window would open scrolled past the opening.
    <h2 tabindex="-1" autofocus>"How it works"</h2>
    <p>
      "You hear four chords and the key's home note, and then a short tune. Play it back on the bars. Give your best try at each note that you remember, even if you aren't sure of it, and leave a blank for one that you've lost. A blank is a memory slip, and never counts for or against a leap."
    </p>
    <p>
      "To fill in a blank or change a note, select its place on the drawing, and play the note that belongs there."
    </p>
    <p>
      <strong class="hearing">"Hearing mistakes"</strong>
      " are leaps that went the wrong way or the wrong distance. If you carry on correctly from a wrong note, that's still one mistake. New tunes are composed around the leaps that you miss, and most of all those that you shrink. Every fourth tune tries any leap."
    </p>
    <p>
      <strong class="memory">"Memory slips"</strong>
      " are dropped notes, extra notes and forgotten stretches. A slip makes the next tune a note shorter, and two tunes without one make it a note longer."
    </p>
    <h3>"Keys"</h3>
    <p>"The digits 1 to 8 play the bars."</p>
    <shortcuts.Sheet commands={keys.controls}/>
    <footer><button class="primary" on.click={on.close()}>"Done"</button></footer>
  </dialog.Dialog>
}
