// What's kept between visits, what can't be read, and Start over.
import json
import test_tabs { BrowserTab, css, open_tab, role }
import ./listener {
  FakeSpeaker, check, four_answers, open_after, start, start_over, store_progress, write,
}
import ./speaker { Speaker }

with test_tabs, Speaker = FakeSpeaker {}

const too_long = `{"progress":{"memory":{"length":400}}}`
const notice = "Your saved progress couldn't be read, so you're starting afresh."

fn open_with(progress: Str) -> BrowserTab {
  tab = open_tab("/")
  store_progress(tab, progress)
  tab.reload()
  tab
}

test "progress that can't be read is owned up to on both screens, until a tune is checked" {
  tab = open_with(too_long)
  expect tab.texts(role(:alert)) == [notice]
  tab.click("Progress")
  expect tab.is_visible(notice)
  tab.reload()
  tune = start(tab)
  expect tune.size == 4 and tab.is_visible(notice)
  check(tab, tune)
  expect not tab.is_visible(notice)
  tab.reload()
  expect not tab.is_visible(notice)
}

test "a first visit has no notice" { expect not open_tab("/").is_visible(notice) }

test "starting over erases the progress that couldn't be read, and keeps the settings" {
  tab = open_with(too_long)
  tab.click("Settings")
  tab.type("Tempo", "Slow")
  tab.click("Done")
  check(tab, start(tab))
  start_over(tab)
  for key in tab.stored_keys(:local) { expect tab.stored(:local, key) != too_long }
  tab.reload()
  expect not tab.is_visible(notice)
  tab.click("Settings")
  expect tab.value("Tempo") == "slow"
}

test "a tune that's checked in another tab after starting over is the first of the new history" {
  tab = open_with(too_long)
  check(tab, start(tab))
  other = open_tab("/")
  tune = start(other)
  start_over(tab)
  check(other, tune)
  expect tab.texts(css("tbody button")) == ["Tune 1"]
  for key in tab.stored_keys(:local) { expect tab.stored(:local, key) != too_long }
}

test "a half-written answer is dropped at a reload" {
  tab = open_tab("/")
  write(tab, start(tab)[..2])
  tab.reload()
  expect tab.is_enabled("Start")
  tab.click("Progress")
  expect tab.is_visible("Nothing to show yet")
}

// Each way in which a disk, a hand or another version of the page might leave the saved text.
fn any_saved_text() -> Text {
  sound = json.encode(Saved {})
  each(
    Text(sound.first_bytes(each(0, 1, sound.size / 2, sound.size - 1, sound.size))),
    sound.replace(`"length":4`, "\"length\":{each("2", "3", "12", "13", "4.5", "null")}"),
    sound.replace(`"length":4`, `"length":4,"volunteer":"Ann"`),
    sound.replace(`"history":[]`, `"history":[{"number":1}]`),
    Text(each("null", "[]", "\{\}", "♪")),
  )
}

test "there's a notice just when the saved text can't be read" {
  text = any_saved_text()
  expect open_with(text).is_visible(notice) == (json.try_decode<Saved>(text) is none)
}

fn all_kept(tab: BrowserTab) -> List<(Text, Text?)> {
  test_tabs.TabStorageArea.all.flat_map(
    area => tab.stored_keys(area).map(key => (key, tab.stored(area, key)))
  )
}

test "whatever was saved, starting over leaves just what it leaves in a new browser" {
  (used, fresh) = (open_with(any_saved_text()), open_tab("/", browser: "new"))
  for tab in [used, fresh] {
    check(tab, start(tab))
    start_over(tab)
  }

  expect all_kept(used) == all_kept(fresh)
}

test "saved progress that makes no sense is set aside" {
  expect start(open_with(too_long)).size == 4
}

test "starting over asks first, and then erases the progress and the tune in hand" {
  tab = open_after(four_answers)
  tab.click("Start over")
  tab.click("Cancel")
  expect tab.count(css("tbody tr")) == 4

  tab.click("Practice")
  tab.click("Start")
  start_over(tab)
  expect tab.is_visible("Nothing to show yet")
  tab.click("Practice")
  expect tab.is_enabled("Start") and tab.is_enabled("sol") and tab.count(css(".ear li")) == 0
  tab.reload()
  tab.click("Progress")
  expect tab.is_visible("Nothing to show yet")
}
