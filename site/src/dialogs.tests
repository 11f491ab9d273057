// Where a dialog is scrolled to when it opens.
import test_tabs { BrowserTab, css, role }
import ./listener { FakeSpeaker, open_after }
import ./speaker { Speaker }

with test_tabs, Speaker = FakeSpeaker {}

// Whether the top of this part of the open dialog is in sight.
fn shows_top_of(tab: BrowserTab, selector: Str) -> Bool {
  (frame, part) = (tab.bounding_box(css("dialog")), tab.bounding_box(css("dialog {selector}")))
  0.0 <= frame.y <= part.y < frame.y + frame.height
}

test "on a phone, a past tune opens at its top, even if she scrolled down it the last time" {
  tab = open_after([("13564213", "1245?214")])
  tab.resize(375, 553)
  tab.click("Tune 1")
  expect shows_top_of(tab, "h2") and shows_top_of(tab, ".board")
  tab.scroll_by(css("dialog"), 0.0, 2000.0)
  expect not shows_top_of(tab, "h2")
  tab.click("Done")
  tab.click("Tune 1")
  expect shows_top_of(tab, "h2") and shows_top_of(tab, ".board")
  tab.press("escape")
  expect not tab.is_visible(role(:dialog))
}

// The last is a laptop's at 400% zoom.
const windows = [(1280, 720), (390, 664), (375, 553), (667, 300), (320, 180)]

test "every dialog opens at its top, in any window" {
  set_time_limit(120s)
  tab = open_after([("1543", "?5?3"), ("135864213531", "12475311")])
  var scrolled = List<Text>()
  for (width, height) in windows {
    tab.resize(width, height)
    for opener in ["Tune 1", "Tune 2", "Start over", "Settings", "How it works"] {
      tab.click(opener)
      if not shows_top_of(tab, "h2") { scrolled.push("{opener} at {width} by {height}") }
      tab.press("escape")
    }
  }

  expect scrolled == []
}
