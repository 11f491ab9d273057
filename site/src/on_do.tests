// The switch for tunes that start and end on do.
import test_tabs { BrowserTab, css, open_tab, wait }
import ./listener {
  FakeSpeaker, check, choose_leap, last_sound, next_tune, open_after, set_length, spell, start,
  start_over, start_where, write,
}
import ./speaker { Speaker }

with test_tabs, Speaker = FakeSpeaker {}

const switch = "Start and end on do"

fn flip(tab: BrowserTab) {
  tab.click("Settings")
  tab.click(switch)
  tab.click("Done")
}

fn is_on(tab: BrowserTab) -> Bool {
  tab.click("Settings")
  is_checked = tab.is_checked(switch)
  tab.click("Done")
  is_checked
}

fn hear_tunes(tab: BrowserTab, count: Size, length: Int) -> List<List<Int>> {
  var tunes = List<List<Int>>()
  for _ in 0..count {
    set_length(tab, length)
    tunes.push(if tab.is_visible("Start") { start(tab) } else { next_tune(tab) })
    tab.click("I lost it")
    wait(1s)
  }

  tunes
}

fn is_on_do(tune: [Int]) -> Bool { tune[0] == 0 and tune[tune.size - 1] is 0 | 7 }

test "it's off for a new listener" { expect not is_on(open_tab("/")) }

test "50 tunes around a chosen leap all start and end on do, and most are different" {
  set_time_limit(120s)
  (name, leap, length) = each(("2nd up", 1, 8), ("2nd down", -1, 12))
  tab = open_tab("/")
  flip(tab)
  choose_leap(tab, name)
  tunes = hear_tunes(tab, 50, length)
  for tune in tunes {
    expect tune.size == length and is_on_do(tune)
    expect any i in 1..length { tune[i] - tune[i - 1] == leap }
  }

  expect Set.of(tunes).size >= 30
}

test "so do tunes of every length around the page's own leaps, whichever tab turned it on" {
  tab = open_tab("/")
  flip(open_tab("/"))
  for length in 3..=12 {
    expect hear_tunes(tab, 2, length).all(tune => tune.size == length and is_on_do(tune))
  }
}

fn start_12321() -> BrowserTab {
  tab = open_tab("/")
  flip(tab)
  set_length(tab, 5)
  _ = start_where(tab, tune => tune == [0, 1, 2, 1, 0], around: "2nd up")
  tab
}

test "she writes the first note herself, and it's marked like any other" {
  tab = start_12321()
  expect tab.count(css(".bead")) == 0 and tab.is_visible("Place 1: empty")
  check(tab, [1, 2, 3, 2, 1])
  expect tab.is_visible("1 hearing mistake")
  expect tab.texts(css(".findings h3")) == ["Came in on the wrong note"]
  expect tab.has_text(css(".findings"), "Note 1 was do, and you wrote re.")
}

test "a blank for the last note is a dropped note, and shortens the tunes" {
  tab = start_12321()
  expect tab.texts(css(".memory strong")) == ["5 notes"]
  write(tab, [0, 1, 2, 1])
  tab.click("Blank")
  tab.click("Check")
  expect tab.is_visible("1 memory slip") and tab.texts(css(".findings h3")) == ["Dropped note"]
  expect tab.has_text(css(".findings"), "You left a blank for note 5, do.")
  expect tab.texts(css(".memory strong")) == ["4 notes"]
}

test "turning it on leaves the tune in hand and her answer, and applies from the next" {
  tab = open_tab("/")
  tune = start_where(tab, tune => tune[..2] == [2, 3], around: "2nd up")
  heard = last_sound()[5..]
  write(tab, [2, 3])
  flip(tab)
  expect tab.texts(css(".bead")) == spell([2, 3]) and tab.is_visible("Place 3: empty")
  tab.click("Hear the tune")
  expect last_sound() == heard
  wait(5s)
  check(tab, tune[2..])
  expect tab.is_visible("Every note right")
  expect is_on_do(next_tune(tab))
}

test "turning it off by the keyboard leaves the tune in hand and her answer too" {
  tab = start_12321()
  write(tab, [0, 1])
  tab.click("Settings")
  for key in ["enter", "space"] { tab.press_in(switch, key) }
  expect not tab.is_checked(switch)
  tab.click("Done")
  check(tab, [2, 1, 0])
  expect tab.is_visible("Every note right")
}

// The opening example, the history, and a past tune as it's reopened.
fn what_has_been(tab: BrowserTab) -> List<Text> {
  tab.click("Practice")
  example = tab.screen()
  tab.click("Progress")
  history = tab.screen()
  tab.click("Tune 1")
  reopened = tab.screen()
  tab.press("escape")
  [example, history, reopened]
}

test "the opening example and past tunes stay as they are" {
  tab = open_after([("2654", "2543")])
  before = what_has_been(tab)
  flip(tab)
  expect what_has_been(tab) == before
}

test "it's kept through a reload and Start over, until she turns it off" {
  set_time_limit(120s)
  tab = open_tab("/")
  flip(tab)
  tab.reload()
  expect is_on(tab)
  check(tab, start(tab))
  start_over(tab)
  tab.click("Practice")
  expect is_on(tab) and is_on_do(start(tab))
  tab.click("I lost it")
  wait(1s)

  flip(tab)
  choose_leap(tab, "2nd up")
  expect hear_tunes(tab, 50, 4).any(tune => tune[0] != 0)
}
