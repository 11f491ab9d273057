import test_tabs { BrowserTab, css, role }
import ./listener { FakeSpeaker, open_after }
import ./speaker { Speaker }

with test_tabs, Speaker = FakeSpeaker {}

// Whether the top of this part of the open dialog is in sight.
fn shows_top_of(tab: BrowserTab, selector: Str) -> Bool {
  (frame, part) = (tab.bounding_box(css("dialog")), tab.bounding_box(css("dialog {selector}")))
  0.0 <= frame.y <= part.y < frame.y + frame.height
}

test "on a phone, a past tune opens at its top, even if she scrolled down it the last time" {
  tab = open_after([("13564213", "1245?214")])
  tab.resize(375, 553)
  tab.click("Tune 1")
  expect shows_top_of(tab, "h2") and shows_top_of(tab, ".board")
  tab.scroll_by(css("dialog"), 0.0, 2000.0)
  expect not shows_top_of(tab, "h2")
  tab.click("Done")
  tab.click("Tune 1")
  expect shows_top_of(tab, "h2") and shows_top_of(tab, ".board")
  tab.press("escape")
  expect not tab.is_visible(role(:dialog))
}
