// What earlier versions of the page saved still opens.
import test_tabs { BrowserTab, css, open_tab }
import ./listener {
  FakeSpeaker, check, downloaded, oldest_in_table, reopen, start, store_progress, store_settings,
}
import ./speaker { Speaker }

with test_tabs, Speaker = FakeSpeaker {}

// Opens a history of 200 tunes, as it was saved when that was the most, and writes one more.
fn go_on_from_200(first: Int) -> BrowserTab {
  rest =
    `"attempt":{"melody":[0,4,3],"leap":4,"answer":[0,4,3],"listens":1,"key":"c"},"mistakes":[]`
  entries = List.filled_by(200, i => "\{\"number\":{first + i},{rest}\}").join(",")
  tab = open_tab("/")
  store_progress(tab, `{"progress":{"history":[` + entries + "]\}\}")
  check(tab, start(tab))
  tab.click("Progress")
  tab
}

test "an older history of 200 opens whole and goes on growing" {
  tab = go_on_from_200(1)
  expect not tab.has_text(css(".tunes"), "kept")
  expect oldest_in_table(tab) == "Tune 1"
  expect downloaded(tab) == List.filled_by(201, i => some(i + 1))
}

test "an older history that had already lost tunes says where it starts" {
  tab = go_on_from_200(51)
  expect tab.is_visible("Nothing before Tune 51 was kept. From now on, the latest 2,000 are.")
  expect downloaded(tab) == List.filled_by(201, i => some(i + 51))
}

test "a saved tune with no room to carry on from its leap still opens" {
  tab = reopen("15413", "15413")
  expect tab.texts(css("dialog .bead")) == ["do", "sol", "fa", "do", "mi"]
}

test "progress that was saved before there were blanks opens whole" {
  ear = `"ear":{"records":[[-1,{"trouble":2,"recent":[1]}]]}`
  memory = `"memory":{"length":3,"has_held_one":false}`
  attempt = `"attempt":{"melody":[7,2,3,2],"leap":-5,"answer":[7,3,4],"listens":1,"key":"c"}`
  history = `"history":[{"number":1,` + attempt + `,"mistakes":["dropped_note","wrong_direction"]}]`
  tab = open_tab("/")
  store_progress(tab, `{"progress":{` + "{ear},{memory},{history}\}\}")
  tab.reload()
  expect tab.texts(css(".ear li strong")) == ["2nd down"] and tab.count(css(".ear .filled")) == 2
  expect tab.texts(css(".memory strong")) == ["3 notes"]
  tab.click("Progress")
  tab.click("Tune 1")
  expect tab.texts(css("dialog .bead")) == ["do′", "fa", "sol"]
  expect tab.texts(css("dialog .findings h3")) == ["Dropped note", "Wrong direction"]
}

test "settings from before the switch open whole, with it off, and outlast turning it on" {
  tab = open_tab("/")
  earlier = `{"naming":"numbers","tempo":"slow","writes_silently":true}`
  store_settings(tab, earlier)
  tab.reload()
  tab.click("Settings")
  for expected in [false, true] {
    expect tab.is_checked("Start and end on do") == expected
    expect tab.value("Note names") == "numbers" and tab.value("Tempo") == "slow"
    expect tab.is_checked("Silent bars while I write, as in a dictation exam")
    tab.click("Start and end on do")
  }
}

test "a row and the CSV keep the marking of their day, but a reopened tune is marked afresh" {
  attempt = `"attempt":{"melody":[0,2,4,7],"leap":2,"answer":[0,1,2,4],"listens":1,"key":"c"}`
  entry = `{"number":1,` + attempt + `,"mistakes":["extra_note","dropped_note"]}`
  tab = open_tab("/")
  store_progress(tab, `{"progress":{"history":[` + entry + `]}}`)
  tab.click("Progress")
  expect tab.texts(css("tbody tr")) == ["Tune 1 3rd up 4 1 Extra note, Dropped note"]
  tab.click("Download CSV")
  expect tab.downloads()[0].text().lines()[1]
    == "1,c,3rd up,4,1,1 3 5 8,1 2 3 5,0,2,extra_note dropped_note"

  tab.click("Tune 1")
  expect tab.is_visible("Tune 1: 3 hearing mistakes")
  expect tab.texts(css("dialog .findings h3")) == List.filled(3, "Leap too small")
}
