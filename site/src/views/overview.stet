// The progress screen.
import browser
import icons { Icon }
import ../rules/progress { Progress, attempts_kept }
import ../rules/spreadsheet
import ../rules/summary
import ../session
import ./charts { KindChart, LeapChart, LengthChart }
import ./history { History }

pub view Overview(progress: Progress) {
  if progress.history.is_empty() {
    <section class="panel empty">
      <h2>"Nothing to show yet"</h2>
      <p>"Write down a tune or two, and this will show how you hear each leap."</p>
    </section>
  } else {
    <div class="overview">
      <Figures progress={progress}/>
      <section class="panel leaps">
        <h2>"How you hear each leap"</h2>
        <p class="muted">
          "Each bar is a leap that was played, and its dots are what you've lately written for it. A dot inside the bar is a leap that you shrank."
        </p>
        <LeapChart ear={progress.ear}/>
      </section>
      <section class="panel">
        <h2>"How much you can hold"</h2>
        <p class="muted">"The notes in each recent tune. Violet marks a memory slip."</p>
        <LengthChart history={progress.history}/>
      </section>
      <Mistakes progress={progress}/>
      <section class="panel tunes">
        <header>
          <h2>"Your tunes"</h2>
          <button
            on.click={Files.download(File([spreadsheet.write(progress.history)], "tunes.csv"))}
          >
            <Icon name={icons.download}/>"Download CSV"
          </button>
          <button class="ghost" on.click={session.start_over()}>"Start over"</button>
        </header>
        if progress.tunes_done() > progress.history.size {
          <p class="muted">{what_is_kept(progress)}</p>
        }
        <History history={progress.history}/>
      </section>
    </div>
  }
}

// A history may have lost its oldest tunes and still have room, if it's from when fewer were kept.
fn what_is_kept(progress: Progress) -> Text {
  limit = attempts_kept.with_commas()
  if progress.history.size >= attempts_kept { return "Only the latest {limit} are kept." }
  oldest = progress.history.first() else panic("an empty history has lost no tunes")
  "Nothing before Tune {oldest.number} was kept. From now on, the latest {limit} are."
}

view Figures(progress: Progress) {
  live history = progress.history
  live longest = summary.longest_held(@history).map(size => "{size} notes") else "None yet"

  <section class="panel totals">
    <dl class="figures">
      <div><dt>"Tunes written"</dt><dd>"{progress.tunes_done()}"</dd></div>
      <div>
        <dt>"Every note right"</dt><dd>"{summary.perfect_count(@history)} of {@history.size}"</dd>
      </div>
      <div><dt>"Longest held"</dt><dd>{@longest}</dd></div>
      <div><dt>"Tricky leaps"</dt><dd>"{progress.ear.troubles().size}"</dd></div>
    </dl>
    <p class="muted">
      "“Longest held” counts only a tune with no memory slip that took two listens at most."
    </p>
  </section>
}

view Mistakes(progress: Progress) {
  live rows = summary.kind_counts(progress.history)

  <section class="panel">
    <h2>"Your mistakes, by kind"</h2>
    if @rows.is_empty() {
      <p class="muted">"You haven't made any."</p>
    } else {
      <KindChart rows={@rows}/>
    }
  </section>
}
