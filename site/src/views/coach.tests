import test_tabs { BrowserTab, css, open_tab }
import ../helpers { cross_out, cross_out_at_selected, fill, note_at, pick }

with test_tabs

fn advice(tab: BrowserTab) -> Text { tab.texts(css("#advice")).join("") }

test "a hint shows the trip that rules out a timing, and can be followed" {
  tab = open_tab("/")
  tab.click("Hint")
  expect advice(tab)
    == "Zeke came to D on the north–south street, and must have waited from 7 until 9 (beat 3). North–south turns green three beats after the start. That rules out every start but 0."
  expect tab.is_visible("Zeke’s trip") and note_at(tab, "D") == "Unknown"
  tab.click("Junction F")
  tab.click("Fill in 0")
  expect note_at(tab, "D") == "Starts on 0" and note_at(tab, "F") == "Unknown"
  expect tab.is_visible("Hint")
}

test "a hint spells out the step from north–south's green to the start" {
  tab = open_tab("/?district=downtown&puzzle=7")
  tab.click("Hint")
  expect advice(tab)
    == "Sami came to M on the north–south street, and must have waited from 10 until 11 (beat 5). North–south turns green three beats after the start. That rules out every start but 2."
}

test "a mistake is pointed out first" {
  tab = open_tab("/")
  fill(tab, "D", 4)
  tab.click("Hint")
  expect advice(tab) == "Rosa’s trip rules out your 4 at D."
  tab.click("Take it back")
  expect note_at(tab, "D") == "Starts on 0, 1, 2, 3 or 5"
  tab.click("Cross out 0")
  tab.click("Hint")
  expect advice(tab) == "You’ve crossed out a beat at D that no trip rules out."
  tab.click("Clear the junction")
  expect note_at(tab, "D") == "Unknown"
}

test "taking back an answer that was left by crossings-out clears the junction, in one step" {
  tab = open_tab("/")
  cross_out(tab, "D", [0, 1, 2, 3, 5])
  tab.click("Hint")
  expect advice(tab) == "Rosa’s trip rules out your 4 at D."
  tab.click("Take it back")
  expect note_at(tab, "D") == "Unknown"
  tab.click("Undo")
  expect note_at(tab, "D") == "Starts on 4" and tab.count(css(".cross[aria-pressed=true]")) == 5
}

test "a hint about a wrong crossing-out selects its junction, and no trip" {
  tab = open_tab("/")
  pick(tab, "Yara")
  cross_out(tab, "B", [4])
  tab.click("Junction F")
  tab.click("Hint")
  expect advice(tab) == "You’ve crossed out a beat at B that no trip rules out."
  expect tab.texts(css(".keypad h2")) == ["Junction B"] and tab.is_visible("Yara’s trip")
}

test "a hint stays when there's nothing to undo or redo" {
  tab = open_tab("/")
  for key in ["h", "ctrl+z", "ctrl+shift+z"] { tab.press(key) }
  expect tab.is_visible("Fill in 0") and tab.stored_keys(:local).is_empty()
}

test "a hint stays while it's followed by hand, and goes when other notes change" {
  tab = open_tab("/")
  tab.click("Hint")
  tab.click("Cross out 3")
  tab.click("Fill in 0")
  expect note_at(tab, "D") == "Starts on 0"
  tab.click("Hint")
  expect not tab.is_visible("Hint")
  tab.click("Junction D")
  tab.click("Clear")
  expect tab.is_visible("Hint")
}

// Uma loses no time on her way past D and C, so north–south is green at D on beat 2.
const with_a_green = "/?district=village&puzzle=3"

const umas_green = "Uma came to D on the north–south street, and must have met a green at 8 (beat 2). North–south turns green three beats after the start."

test "a hint that leaves several beats names the others, and crosses them out" {
  tab = open_tab(with_a_green)
  tab.click("Hint")
  expect advice(tab) == "{umas_green} So D can’t start on 0, 1 or 2."
  expect tab.is_visible("Uma’s trip") and tab.texts(css(".keypad h2")) == ["Junction D"]
  tab.click("Cross them out")
  expect note_at(tab, "D") == "Starts on 3, 4 or 5" and note_at(tab, "C") == "Unknown"
}

test "a hint names only the beats that are still open" {
  tab = open_tab(with_a_green)
  cross_out(tab, "D", [0, 1])
  tab.click("Hint")
  expect advice(tab) == "{umas_green} So D can’t start on 2."
  tab.click("Cross it out")
  expect note_at(tab, "D") == "Starts on 3, 4 or 5"
}

// Uma would have met that green with 4 or 5 too.
test "a hint that leaves one beat doesn't credit its trip with the player's crossings-out" {
  tab = open_tab(with_a_green)
  cross_out(tab, "D", [0, 4, 5])
  tab.click("Hint")
  expect advice(tab) == "{umas_green} So D can’t start on 1 or 2, which leaves 3."
  tab.click("Fill in 3")
  expect note_at(tab, "D") == "Starts on 3"
}

test "a hint goes once it's been followed by hand, or when another beat is crossed out" {
  tab = open_tab(with_a_green)
  tab.click("Hint")
  cross_out_at_selected(tab, [2, 0])
  expect tab.is_visible("Cross them out")
  tab.click("Cross out 1")
  expect tab.is_visible("Hint")
  tab.click("Clear")
  tab.click("Hint")
  tab.click("Cross out 4")
  expect tab.is_visible("Hint")
}

// Wen waits two beats, one of them at B. With 3 at F, the other could still have been spent at E.
test "a mistake that no trip shows yet is named with the trip that will" {
  tab = open_tab("/")
  fill(tab, "F", 3)
  tab.click("Hint")
  expect advice(tab)
    == "Your 3 at F is wrong. Wen’s trip rules it out, once you know more of the route."
  expect tab.is_visible("Wen’s trip is still possible.")

  fill(tab, "E", 3)
  tab.click("Hint")
  expect advice(tab) == "Wen’s trip rules out your 3 at F."
  expect tab.texts(css(".report:has(.clash) strong")) == ["Wen"]
  tab.click("Take it back")
  expect note_at(tab, "F") == "Starts on 0, 1, 2, 4 or 5"
}

test "a hint doesn't outlive its puzzle, or another tab's change to the notes" {
  (left, right) = (open_tab("/"), open_tab("/"))
  left.click("Hint")
  fill(right, "D", 4)
  expect left.is_visible("Hint")
  left.click("Hint")
  expect left.is_visible("Take it back")
  left.click("Next number")
  expect left.is_visible("Hint")
}
