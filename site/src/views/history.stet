// The table of past tunes, any of which can be opened again.
import fields
import icons { Icon }
import extra/data_table
import widgets/dialog
import ../player
import ../rules/progress { Attempt, Entry }
import ../rules/scale { Names }
import ../rules/score
import ../rules/wording
import ../saved
import ./comparison { Comparison }
import ./findings { Findings }

data Row { number: Int, notes: Int, leap: Text, listens: Int, result: Text }
Row is fields.Fields

fn row_of(entry: Entry) -> Row {
  Attempt { melody, leap, listens, .. } = entry.attempt
  result = wording.list_kinds(entry.mistakes)
  Row { number: entry.number, notes: melody.size, leap: wording.leap_name(leap), listens, result }
}

pub view History(history: List<Entry>) {
  var opened: Entry? = none

  live rows = history.reversed().map(row_of)
  live columns = [
    data_table.column("number", "Tune"),
    data_table.column("leap", "Composed around"),
    data_table.column("notes", "Notes"),
    data_table.column("listens", "Listens"),
    data_table.column("result", "Result"),
  ]
  live table = data_table.table(@rows, row => "{row.number}", @columns)

  fn open(number: Int) {
    @opened = history.first_where(entry => entry.number == number)
  }

  fn close(entry: Entry) {
    @opened = none
    player.stop(:past(entry.number))
  }

  <data_table.Table table={@table} label="Your tunes">
    view cell(row, field) {
      if field == "number" {
        <button class="link" on.click={open(row.number)}>"Tune {row.number}"</button>
      } else {
        "{@table.cell_text(row, field)}"
      }
    }
  </data_table.Table>
  if @table.page_count > 1 { <data_table.Footer table={@table}/> }
  if @opened is some(entry) { <Review entry={entry} on.close={close(entry)}/> }
}

view Review(entry: Entry, on.close) {
  live found = entry.attempt.diagnose()
  live source = player.Source.past(entry.number)
  live key = entry.attempt.key
  live tempo = saved.settings.tempo
  live names = Names { naming: saved.settings.naming, key: @key }
  live tune = score.tune(@key, @tempo, entry.attempt.melody)
  live answer = score.phrase(@key, @tempo, :written, entry.attempt.answer)

  <dialog.Dialog class="review" aria-label="Tune {entry.number}" on.close={on.close()}>
    <div class="stack">
      // With the focus on Done, a short window would open scrolled past the title and the drawing.
      <h2 tabindex="-1" autofocus>"Tune {entry.number}: {wording.verdict(@found)}"</h2>
      <div class="backdrop dark"><Comparison source={@source} found={@found} names={@names}/></div>
      <Findings source={@source} found={@found} names={@names} tempo={@tempo}/>
    </div>
    <footer>
      <button aria-disabled={player.is_listening} on.click={player.play(@source, @tune)}>
        <Icon name={icons.volume_2}/>"Hear the tune"
      </button>
      <button
        disabled={entry.attempt.answer.is_empty()}
        aria-disabled={player.is_listening}
        on.click={player.play(@source, @answer)}
      >
        <Icon name={icons.volume_2}/>"Hear yours"
      </button>
      <button class="primary" on.click={on.close()}>"Done"</button>
    </footer>
  </dialog.Dialog>
}
