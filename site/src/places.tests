// Selecting a place in the answer, and writing there.
import test_tabs { BrowserTab, css, open_blank_tab, open_tab, wait }
import ./listener { FakeSpeaker, set_length, start }
import ./speaker { Speaker }

with test_tabs, Speaker = FakeSpeaker {}

fn in_digits(tune: [Int]) -> Text { tune.map(note => "{note + 1}").join("") }

fn press(tab: BrowserTab, digits: Str) {
  for digit in digits.chars { tab.press("{digit}") }
}

fn select(tab: BrowserTab, place: Int) { tab.click(css(".place:nth-child({place})")) }

// What's drawn, and what a screen reader is told of the place that's marked as selected.
fn shows(tab: BrowserTab, beads: Str, selected: Str) -> Bool {
  tab.texts(css(".bead")).join(" ") == beads
    and tab.texts(css(".selection[role=status]")) == [Text(selected)]
    and tab.attribute(css(".place[aria-current=true]"), "aria-label") == selected
}

test "she changes a note in its place, undoes that, and writes over the rest" {
  tab = open_tab("/")
  set_length(tab, 5)
  tune = in_digits(start(tab))
  expect shows(tab, "", "Place 1: empty")
  press(tab, "143")
  select(tab, 2)
  expect shows(tab, "do fa mi", "Place 2: fa")
  press(tab, "5")
  expect shows(tab, "do sol mi", "Place 3: mi")
  tab.click("Undo")
  expect shows(tab, "do fa mi", "Place 2: fa")
  tab.press("left")
  press(tab, tune)
  tab.click("Check")
  expect tab.is_visible("Every note right")
}

test "she writes the ending first, and fills in the opening after a second listen" {
  tab = open_tab("/")
  set_length(tab, 5)
  tune = in_digits(start(tab))
  select(tab, 4)
  expect shows(tab, "", "Place 4: empty") and tab.is_visible("I lost it")
  press(tab, "32")
  expect shows(tab, "? ? ? mi re", "Place 6: empty")
  for _ in 0..2 { tab.click("Undo") }
  expect shows(tab, "", "Place 4: empty") and tab.is_disabled("Undo")

  press(tab, tune[3..])
  tab.click("Hear the tune")
  wait(5s)
  expect tab.is_visible("Place 6: empty")
  select(tab, 1)
  expect tab.is_visible("Place 1: blank")
  press(tab, tune[..3])
  tab.click("Check")
  expect tab.is_visible("Every note right")
  tab.click("Progress")
  expect tab.texts(css(".figures dd")) == ["1", "1 of 1", "5 notes", "0"]
}

test "a full answer takes nothing more, until she selects a place to change" {
  tab = open_tab("/")
  _ = start(tab)
  press(tab, "154320" + each("", "1", "0"))
  tab.press("right")
  expect tab.texts(css(".bead")).join(" ") == "do sol fa mi re ?"
  expect tab.is_visible("Past the end. Select a place to change it.")
  expect tab.count(css(".past-end")) == 1 and tab.count(css(".place")) == 6
  for key in ["left", "right"] { tab.press(key) }
  expect shows(tab, "do sol fa mi re ?", "Place 6: blank") and tab.count(css(".past-end")) == 0
  select(tab, 2)
  press(tab, "0")
  expect shows(tab, "do ? fa mi re ?", "Place 3: fa")
}

test "Left and Right stop at the ends, repeat if they're held, and make no sound" {
  tab = open_tab("/")
  _ = start(tab)
  sounds = Speaker.play.calls.size
  tab.press("left")
  expect shows(tab, "", "Place 1: empty")
  tab.key_down("right")
  for _ in 0..5 { tab.key_repeat("right") }
  expect shows(tab, "", "Place 4: empty") and Speaker.play.calls.size == sounds
}

test "replaying keeps the selection, and a new tune starts at its first place" {
  tab = open_tab("/")
  _ = start(tab)
  press(tab, "103")
  select(tab, 2)
  for key in ["y", "k", "t"] {
    tab.press(key)
    wait(5s)
    expect shows(tab, "do ? mi", "Place 2: blank")
  }

  tab.click("Check")
  wait(1s)
  expect tab.count(css(".place")) == 0
  tab.click("Next tune")
  wait(15s)
  tab.press("backspace")
  expect shows(tab, "", "Place 1: empty")
}

test "the arrows are left to the screens' tabs and the list of leaps" {
  tab = open_tab("/")
  _ = start(tab)
  select(tab, 3)
  tab.focus("Practice")
  tab.press("right")
  expect tab.is_visible("Nothing to show yet")
  tab.press("left")
  expect tab.is_focused("Practice") and shows(tab, "", "Place 3: empty")
  tab.press_in(css(".ear select"), "left")
  expect tab.is_focused(css(".ear select")) and shows(tab, "", "Place 3: empty")
}

test "on a small phone, a tap on a note selects its place, and the bars never move" {
  tab = open_blank_tab()
  tab.add_touch_screen()
  tab.resize(340, 740)
  tab.visit("/")
  set_length(tab, 12)
  _ = start(tab)
  gap = tab.bounding_box(css(".keyboard")).y - tab.bounding_box(css(".stage")).y
  for place in 1..=14 {
    tab.tap(if place % 3 == 0 { "Blank" } else { "sol" })
    expect tab.bounding_box(css(".keyboard")).y - tab.bounding_box(css(".stage")).y == gap
  }

  expect not tab.overflows_horizontally(css("html"))
  for place in 1..=14 {
    button = css(".place:nth-child({place})")
    area = tab.bounding_box(button)
    bead = tab.bounding_box(css(":nth-child({place} of .bead) > circle"))
    (x, y) = (bead.x + bead.width / 2.0 - area.x, bead.y + bead.height / 2.0 - area.y)
    expect (x - area.width / 2.0).abs() < 1.0 and 0.0 < y < area.height
    tab.finger_down(button, x, y)
    tab.finger_up()
    expect tab.is_visible("Place {place}: {if place % 3 == 0 { "blank" } else { "sol" }}")
  }
}
