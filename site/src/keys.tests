import test_tabs { BrowserTab, open_tab }
import ./helpers { note_at, show_solution }

with test_tabs

test "the keys move, fill in, cross out and undo" {
  tab = open_tab("/")
  for key in ["left", "1", "right", "down", "down", "x", "0", "x", "5", "p"] { tab.press(key) }
  expect note_at(tab, "A") == "Starts on 1" and note_at(tab, "E") == "Starts on 1, 2, 3 or 4"
  expect tab.is_visible("Zeke’s trip") and tab.is_focused("Junction E")
  tab.press("backspace")
  expect note_at(tab, "E") == "Unknown"
  tab.press("ctrl+z")
  expect note_at(tab, "E") == "Starts on 1, 2, 3 or 4"
}

test "hints alone finish a puzzle, and more presses do no harm" {
  tab = open_tab("/?district=village&puzzle=3")
  for _ in 0..24 { tab.press("h") }
  expect tab.is_visible("Every light is back in time.")
}

test "the time slider keeps the arrow keys" {
  tab = open_tab("/")
  show_solution(tab)
  tab.type("Time", "2")
  tab.press_in("Time", "right")
  expect tab.is_focused("Time") and tab.value("Time") == "2.125"
}

test "the keys do nothing behind the help" {
  tab = open_tab("/")
  tab.click("How to play")
  tab.press("3")
  tab.click("Got it")
  expect note_at(tab, "A") == "Unknown"
}

fn hold(tab: BrowserTab, key: Str, repeats: Int) {
  tab.key_down(key)
  for _ in 0..repeats { tab.key_repeat(key) }
  tab.key_up(key)
}

test "a beat that's held a moment too long is crossed out, and not filled in" {
  tab = open_tab("/")
  tab.press("x")
  hold(tab, "3", 1)
  expect note_at(tab, "A") == "Starts on 0, 1, 2, 4 or 5"
}

test "holding the hint's key gives one hint, and not the whole solution" {
  tab = open_tab("/")
  hold(tab, "h", 20)
  expect tab.is_visible("Fill in 0") and note_at(tab, "D") == "Unknown"
}

fn after_holding(key: Str, repeats: Int) -> (Text, Text?) {
  tab = open_tab("/", browser: "{repeats} repeats")
  tab.press("4")
  hold(tab, key, repeats)
  (tab.screen(), note_at(tab, "A"))
}

const keys_that_write =
  commands.filter(it => it.id is :write(_) | :hint and not it.keys.has(' ')).map(it => it.keys)

test "a key that writes does the same, however long it's held" {
  key = each(keys_that_write)
  expect after_holding(key, 1) == after_holding(key, 0)
}

test "the keys that move and undo go on while they're held" {
  tab = open_tab("/")
  tab.press("1")
  hold(tab, "right", 1)
  tab.press("2")
  expect note_at(tab, "C") == "Starts on 2"
  tab.key_down("ctrl")
  hold(tab, "z", 1)
  tab.key_up("ctrl")
  expect note_at(tab, "A") == "Unknown" and note_at(tab, "C") == "Unknown"
}
