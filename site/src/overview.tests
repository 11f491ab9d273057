// The figures and charts on Progress.
import test_tabs { BrowserTab, css, open_tab, role, wait }
import ./listener { FakeSpeaker, four_answers, open_after, open_after_attempts }
import ./rules/notation { attempt }
import ./speaker { Speaker }

with test_tabs, Speaker = FakeSpeaker {}

test "with no tunes written, the screen says what to do" {
  tab = open_tab("/")
  tab.click("Progress")
  expect tab.is_visible("Nothing to show yet")
}

test "the figures add up, and a tune that slipped isn't the longest held" {
  tab = open_after(four_answers)
  expect tab.texts(css(".figures dd")) == ["4", "1 of 4", "5 notes", "1"]
  expect tab.texts(css(".kind-chart li")) == ["Leap too small 2", "Dropped note 1"]
  expect tab.attribute(css("[data-cause=memory] .track span"), "style")?.contains("50%") == true
}

test "someone who has held nothing has no longest tune" {
  expect open_after([("154", "")]).texts(css(".figures dd")) == ["1", "0 of 1", "None yet", "0"]
}

test "a tune that took three listens isn't the longest held, and the screen says why" {
  (twice, thrice) = (attempt("2654", "2654", listens: 2), attempt("26543", "26543", listens: 3))
  tab = open_after_attempts([twice, thrice])
  expect tab.texts(css(".figures dd")) == ["2", "2 of 2", "4 notes", "0"]
  expect tab.is_visible(
    "“Longest held” counts only a tune with no memory slip that took two listens at most."
  )
  expect open_after_attempts([thrice]).texts(css(".figures dd")) == ["1", "1 of 1", "None yet", "0"]
}

test "the length chart has a bar for each tune, and marks the slip" {
  tab = open_after(four_answers)
  expect tab.texts(css(".length-chart li")) == ["3", "4", "5", "6"]
  expect tab.count(css(".slipped")) == 1
  expect tab.attribute(css(".slipped"), "aria-label") == "Tune 4: 6 notes, slipped"
  expect tab.attribute(css(".slipped"), "style")?.contains("50%") == true
}

test "the length chart shows the latest forty" {
  tab = open_after(List.filled(42, ("154", "154")))
  expect tab.count(css(".length-chart li")) == 40
  expect tab.attribute(css(".length-chart li:first-child"), "aria-label") == "Tune 3: 3 notes, held"
}

test "a shrunk leap's dot is in the column of what was played, level with what was written" {
  tab = open_after(four_answers)
  shrunk = css(".dot:not(.right)")
  right = css(".dot[aria-label='5th up, written right 1 time']")
  expect tab.attribute(shrunk, "aria-label") == "5th up, written as a 4th up 2 times"
  expect tab.attribute(shrunk, "cx") == "75.00%" and tab.attribute(right, "cx") == "75.00%"
  expect tab.attribute(shrunk, "cy") == tab.attribute(css(".axis", text: "4th ↑"), "y")
  expect tab.attribute(right, "cy") == tab.attribute(css(".axis", text: "5th ↑"), "y")
  expect tab.attribute(right, "cy") == tab.attribute(css(".true-size[x='72.60%']"), "y")
}

// The tooltips that someone sees by pressing Tab all the way through the screen.
fn tips_by_keyboard(tab: BrowserTab) -> List<Text> {
  var tips = List<Text>()
  tab.focus("Progress")
  for _ in 0..100 {
    tab.press("tab")
    if tab.is_focused("Tune 1") { return tips }
    wait(1s)
    tips += tab.texts(role(:tooltip))
  }

  panic("Tab never reached the last row")
}

test "how often a leap was shrunk can be found out without a mouse" {
  expect tips_by_keyboard(open_after(four_answers)).has("5th up, written as a 4th up 2 times")
}

test "every tooltip can be reached by Tab, unless the table says the same" {
  tab = open_after(four_answers + [each(("1876", "1765"), ("8123", "8876"), ("3524", "3333"))])
  expect tips_by_keyboard(tab).size == tab.count(css("[data-tip]:not(.length-chart li)"))
}
