import test_tabs { BrowserTab, css, open_tab }
import ../helpers { fill, note_at }

with test_tabs

fn advice(tab: BrowserTab) -> Text { tab.texts(css("#advice")).join("") }

test "a hint shows the trip that rules out a timing, and can be followed" {
  tab = open_tab("/")
  tab.click("Hint")
  expect advice(tab)
    == "Zeke came to D on the north–south street, and must have waited from 7 until 9 (beat 3). That rules out every start but 0."
  expect tab.is_visible("Zeke’s trip") and note_at(tab, "D") == "Unknown"
  tab.click("Junction F")
  tab.click("Fill in 0")
  expect note_at(tab, "D") == "Starts on 0" and note_at(tab, "F") == "Unknown"
  expect tab.is_visible("Hint")
}

test "a mistake is pointed out first" {
  tab = open_tab("/")
  fill(tab, "D", 4)
  tab.click("Hint")
  expect advice(tab) == "Rosa’s trip rules out your 4 at D."
  tab.click("Take it back")
  expect note_at(tab, "D") == "Starts on 0, 1, 2, 3 or 5"
  tab.click("Cross out 0")
  tab.click("Hint")
  expect advice(tab) == "You’ve crossed out a beat at D that no trip rules out."
  tab.click("Clear the junction")
  expect note_at(tab, "D") == "Unknown"
}

test "a hint stays while it's followed by hand, and goes when other notes change" {
  tab = open_tab("/")
  tab.click("Hint")
  tab.click("Cross out 3")
  tab.click("Fill in 0")
  expect note_at(tab, "D") == "Starts on 0"
  tab.click("Hint")
  expect not tab.is_visible("Hint")
  tab.click("Junction D")
  tab.click("Clear")
  expect tab.is_visible("Hint")
}
