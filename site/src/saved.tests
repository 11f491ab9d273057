import test_tabs { BrowserTab, css, open_tab, role }
import ./listener { FakeSpeaker, check, start_where }
import ./speaker { Speaker }

with test_tabs, Speaker = FakeSpeaker {}

const too_long = `{"progress":{"memory":{"length":400}}}`
const notice = "Your saved progress couldn't be read, so you're starting afresh."

fn open_with(progress: Str) -> BrowserTab {
  tab = open_tab("/")
  tab.store(:local, "play-back-the-tune.progress", progress)
  tab.reload()
  tab
}

fn start_over(tab: BrowserTab) {
  tab.click("Progress")
  tab.click("Start over")
  tab.click("Erase")
}

test "progress that can't be read is owned up to on both screens, until a tune is checked" {
  tab = open_with(too_long)
  expect tab.texts(role(:alert)) == [notice]
  tab.click("Progress")
  expect tab.is_visible(notice)
  tab.reload()
  tune = start_where(tab, _ => true)
  expect tune.size == 4 and tab.is_visible(notice)
  check(tab, tune)
  expect not tab.is_visible(notice)
  tab.reload()
  expect not tab.is_visible(notice)
}

test "a first visit has no notice" { expect not open_tab("/").is_visible(notice) }

test "starting over erases the progress that couldn't be read, and keeps the settings" {
  tab = open_with(too_long)
  tab.click("Settings")
  tab.type("Tempo", "Slow")
  tab.click("Done")
  check(tab, start_where(tab, _ => true))
  start_over(tab)
  for key in tab.stored_keys(:local) { expect tab.stored(:local, key) != too_long }
  tab.reload()
  expect not tab.is_visible(notice)
  tab.click("Settings")
  expect tab.value("Tempo") == "slow"
}
