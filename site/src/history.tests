// The table of tunes on Progress, and its download.
import test_tabs { css, open_tab, wait }
import ./listener {
  FakeSpeaker, check, downloaded, four_answers, oldest_in_table, open_after, start,
}
import ./speaker { Speaker }

with test_tabs, Speaker = FakeSpeaker {}

test "the table lists the tunes, newest first" {
  tab = open_after(four_answers)
  expect tab.texts(css("tbody tr")) == [
    "Tune 4 3rd up 6 1 Dropped note",
    "Tune 3 5th up 5 1 Leap too small",
    "Tune 2 5th up 4 1 Leap too small",
    "Tune 1 5th up 3 1 Every note right",
  ]
}

test "the table says how many listens a tune took" {
  tab = open_tab("/")
  tune = start(tab)
  tab.click("Hear the tune")
  wait(5s)
  check(tab, tune)
  tab.click("Progress")
  expect tab.texts(css("tbody tr"))[0].ends_with(" 4 2 Every note right")
}

test "the download has a row for each tune" {
  tab = open_after([("154", "154"), ("2687535", "257424"), ("318", "")])
  tab.click("Download CSV")
  expect tab.downloads()[0].text().lines() == [
    "tune,key,composed_around,length,listens,played,written,hearing_mistakes,memory_slips,mistakes",
    "1,c,5th up,3,1,1 5 4,1 5 4,0,0,",
    "2,c,5th up,7,1,2 6 8 7 5 3 5,2 5 7 4 2 4,1,1,shrunk dropped_note",
    "3,c,3rd down,3,1,3 1 8,,0,1,lost_tune",
  ]
}

test "after 2,001 tunes, the table, the figures and the download have all but the first" {
  tab = open_after([("15432", "15432")] + List.filled(2000, ("154", "154")))
  expect tab.is_visible("Only the latest 2,000 are kept.")
  expect tab.texts(css(".figures dd")) == ["2001", "2000 of 2000", "3 notes", "0"]
  expect oldest_in_table(tab) == "Tune 2"
  expect downloaded(tab) == List.filled_by(2000, i => some(i + 2))
}
