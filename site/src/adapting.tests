// How the next tunes follow her ear and her memory.
import test_tabs { BrowserTab, css, open_tab, wait }
import ./listener {
  FakeSpeaker, check, choose_leap, next_tune, open_after, shrunk, start, start_over,
  start_with_a_fifth, write,
}
import ./speaker { Speaker }

with test_tabs, Speaker = FakeSpeaker {}

fn memory(tab: BrowserTab) -> List<Text> { tab.texts(css(".memory strong")) }

fn has_a_fifth_up(tune: [Int]) -> Bool {
  any i in 1..tune.size { tune[i] - tune[i - 1] == 4 }
}

test "a shrunk leap is listed, and the next tunes are composed around it until it clears" {
  tab = open_tab("/")
  check(tab, shrunk(start_with_a_fifth(tab)))
  expect tab.texts(css(".ear li strong")) == ["5th up"]
  expect tab.texts(css(".ear li small")) == ["written as a 4th up"]
  expect tab.count(css(".ear .filled")) == 3

  tune = next_tune(tab)
  expect has_a_fifth_up(tune)
  check(tab, tune)
  expect tab.has_text(css(".stage header"), "It was composed around a 5th up.")
  expect tab.count(css(".ear .filled")) == 2

  for _ in 0..3 { check(tab, next_tune(tab)) }
  expect tab.count(css(".ear li")) == 0
}

test "a reversed step is listed and practiced, though the steps after it were right" {
  tab = open_after([("5432", "5654")])
  tab.click("Practice")
  expect tab.texts(css(".ear li strong")) == ["2nd down"] and tab.count(css(".ear .filled")) == 2
  check(tab, start(tab))
  expect tab.has_text(css(".stage header"), "It was composed around a 2nd down.")
}

test "tunes grow in spite of a misheard leap, and shrink after a dropped note" {
  tab = open_tab("/")
  check(tab, shrunk(start_with_a_fifth(tab)))
  expect memory(tab) == ["4 notes"] and tab.has_text(css(".memory"), "Keep one more tune in mind")
  check(tab, next_tune(tab))
  expect memory(tab) == ["5 notes"] and tab.count(css(".memory .filled")) == 5

  longer = next_tune(tab)
  expect longer.size == 5
  check(tab, longer[1..])
  expect memory(tab) == ["4 notes"] and next_tune(tab).size == 4
}

test "a tune that took three listens doesn't count toward a longer one" {
  tab = open_tab("/")
  tune = start(tab)
  for _ in 0..2 {
    tab.click("Hear the tune")
    wait(5s)
  }

  check(tab, tune)
  expect tab.has_text(css(".memory"), "Keep two tunes in mind")
}

test "a leap that the listener chooses is used until she hands the choice back" {
  tab = open_tab("/")
  check(tab, shrunk(start_with_a_fifth(tab)))
  choose_leap(tab, "octave down")
  for _ in 0..3 {
    tune = next_tune(tab)
    expect any i in 1..tune.size { tune[i - 1] == 7 and tune[i] == 0 }
    tab.click("I lost it")
    wait(1s)
  }

  choose_leap(tab, "Whatever I need")
  expect has_a_fifth_up(next_tune(tab))
}

test "progress outlasts a reload" {
  tab = open_tab("/")
  check(tab, shrunk(start_with_a_fifth(tab)))
  tab.reload()
  expect tab.texts(css(".ear li strong")) == ["5th up"]
  expect has_a_fifth_up(start(tab))
}

test "two tabs that are both in the middle of a tune both count" {
  (first, second) = (open_tab("/"), open_tab("/"))
  write(first, start(first))
  write(second, start(second))
  first.click("Check")
  second.click("Check")
  wait(1s)
  expect memory(first) == ["5 notes"] and memory(second) == ["5 notes"]
}

// These leave six leaps tricky, which is two more than the panel lists.
fn open_with_six_tricky_leaps() -> BrowserTab {
  tab = open_after([("1358", "1235"), ("8641", "8764"), ("154", "165"), ("623", "634")])
  tab.click("Practice")
  tab
}

test "the four trickiest leaps are listed, worst first, and the rest are counted" {
  tab = open_with_six_tricky_leaps()
  expect tab.texts(css(".ear li strong")) == ["3rd down", "3rd up", "5th down", "4th down"]
  expect [1, 2, 3, 4].map(row => tab.count(css(".ear li:nth-child({row}) .filled"))) == [6, 6, 3, 3]
  expect tab.texts(css(".ear p"))
    == ["And 2 more. New tunes feature these. Each right hearing clears a dot."]
  expect memory(tab) == ["6 notes"]
}

fn chosen_leap(tab: BrowserTab) -> List<Text> {
  tab.texts(css(".ear option[value='{tab.value("Compose the next tunes around")}']"))
}

test "while she has chosen a leap, her tricky ones aren't promised, until a reload or Start over" {
  tab = open_with_six_tricky_leaps()
  choose_leap(tab, "octave down")
  expect tab.texts(css(".ear p")) == ["And 2 more. Each right hearing clears a dot."]
  tab.reload()
  expect chosen_leap(tab) == ["Whatever I need"]

  choose_leap(tab, "octave down")
  expect chosen_leap(tab) == ["octave down"]
  start_over(tab)
  tab.click("Practice")
  expect chosen_leap(tab) == ["Whatever I need"]
}

test "sixteen right tunes reach the longest, with no mistakes to chart" {
  tab = open_tab("/")
  check(tab, start(tab))
  for _ in 1..15 { check(tab, next_tune(tab)) }
  expect memory(tab) == ["11 notes"] and tab.has_text(css(".memory"), "Keep one more tune in mind")
  check(tab, next_tune(tab))
  expect memory(tab) == ["12 notes"] and tab.is_visible("That's as long as the tunes get.")
  tab.click("Progress")
  expect tab.texts(css(".panel", showing: "Your mistakes, by kind"))
    == ["Your mistakes, by kind You haven't made any."]
}
