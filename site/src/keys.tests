import test_tabs { BrowserTab, css, open_tab, role, wait }
import ./helpers { hold, note_at, show_solution }

with test_tabs

test "the keys move, fill in, cross out and undo" {
  tab = open_tab("/")
  for key in ["left", "1", "right", "down", "down", "x", "0", "x", "5", "p"] { tab.press(key) }
  expect note_at(tab, "A") == "Starts on 1" and note_at(tab, "E") == "Starts on 1, 2, 3 or 4"
  expect tab.is_visible("Zeke’s trip") and tab.is_focused("Junction E")
  tab.press("backspace")
  expect note_at(tab, "E") == "Unknown"
  tab.press("ctrl+z")
  expect note_at(tab, "E") == "Starts on 1, 2, 3 or 4"
}

test "hints alone finish a puzzle, and more presses do no harm" {
  tab = open_tab("/?district=village&puzzle=3")
  for _ in 0..24 { tab.press("h") }
  expect tab.is_visible("Every light is back in time.")
}

test "the time slider keeps the arrow keys" {
  tab = open_tab("/")
  show_solution(tab)
  tab.type("Time", "2")
  tab.press_in("Time", "right")
  expect tab.is_focused("Time") and tab.value("Time") == "2.125"
}

test "the keys do nothing behind the help" {
  tab = open_tab("/")
  tab.click("How to play")
  tab.press("3")
  tab.click("Got it")
  expect note_at(tab, "A") == "Unknown"
}

test "a beat that's held a moment too long is crossed out, and not filled in" {
  tab = open_tab("/")
  tab.press("x")
  hold(tab, "3", 1)
  expect note_at(tab, "A") == "Starts on 0, 1, 2, 4 or 5"
}

test "holding the hint's key gives one hint, and not the whole solution" {
  tab = open_tab("/")
  hold(tab, "h", 20)
  expect tab.is_visible("Fill in 0") and note_at(tab, "D") == "Unknown"
}

fn after_holding(key: Str, repeats: Int) -> (Text, Text?) {
  tab = open_tab("/", browser: "{repeats} repeats")
  tab.press("4")
  hold(tab, key, repeats)
  (tab.screen(), note_at(tab, "A"))
}

const keys_that_write =
  commands.filter(it => it.id is :write(_) | :toggle_crossing | :hint).map(it => it.keys)

test "a key that writes does the same, however long it's held" {
  key = each(keys_that_write)
  expect after_holding(key, 1) == after_holding(key, 0)
}

test "the keys that move and undo go on while they're held" {
  tab = open_tab("/")
  tab.press("1")
  hold(tab, "right", 1)
  tab.press("2")
  expect note_at(tab, "C") == "Starts on 2"
  tab.key_down("ctrl")
  hold(tab, "z", 1)
  tab.key_up("ctrl")
  expect note_at(tab, "A") == "Unknown" and note_at(tab, "C") == "Unknown"
}

fn says_crossing(tab: BrowserTab) -> Bool {
  tab.texts(css(".keypad [role=status]")) == ["Crossing out: type a beat"]
}

test "x waits for its digit through a pause and a modifier, and that digit ends the wait" {
  tab = open_tab("/")
  tab.press("x")
  wait(1m)
  for modifier in ["shift", "ctrl", "alt", "meta"] {
    hold(tab, modifier, 1)
    expect says_crossing(tab)
  }

  tab.press("3")
  expect note_at(tab, "A") == "Starts on 0, 1, 2, 4 or 5" and not says_crossing(tab)
  for key in ["x", "3"] { tab.press(key) }
  expect note_at(tab, "A") == "Unknown"
  tab.press("1")
  expect note_at(tab, "A") == "Starts on 1"
}

test "Escape, a second x, an arrow and a click each end the wait, and cross nothing out" {
  tab = open_tab("/")
  for key in ["x", "escape", "3", "right", "x", "x", "4", "x", "right", "5", "x"] { tab.press(key) }
  tab.click("Junction D")
  tab.press("0")
  for (junction, beat) in [("A", 3), ("B", 4), ("C", 5), ("D", 0)] {
    expect note_at(tab, junction) == "Starts on {beat}"
    tab.click("Junction {junction}")
    expect tab.count(css(".cross[aria-pressed=true]")) == 0
  }
}

test "the last beat can't be crossed out, but still ends the wait" {
  tab = open_tab("/")
  for beat in 0..6 {
    tab.press("x")
    tab.press("{beat}")
  }

  expect note_at(tab, "A") == "Starts on 5" and not says_crossing(tab)
}

test "a held x is one press" {
  tab = open_tab("/")
  tab.key_down("x")
  for _ in 0..3 {
    tab.key_repeat("x")
    expect says_crossing(tab)
  }

  tab.press("3")
  tab.key_repeat("x")
  expect note_at(tab, "A") == "Starts on 0, 1, 2, 4 or 5" and not says_crossing(tab)
}

test "a click on the keypad ends the wait, and fills in as it always does" {
  tab = open_tab("/")
  tab.press("x")
  tab.click("Start on 3")
  expect note_at(tab, "A") == "Starts on 3" and not says_crossing(tab)
}

test "presses that the page's own handlers never hear end the wait too" {
  tab = open_tab("/")
  tab.set_storage_full(true)
  show_solution(tab)
  tab.press_in("Time", "x")
  expect says_crossing(tab)
  match each("slider", "tooltip", "notice", "margin", "disabled", "touch") {
    "slider" => tab.press("right")
    "tooltip" => {
      tab.hover("Undo")
      wait(1s)
      expect tab.is_visible(role(:tooltip))
      tab.press("escape")
    }
    "notice" => tab.click("Dismiss")
    "margin" => {
      tab.point_at(css("html"), 2.0, 2.0)
      tab.pointer_down()
    }
    "disabled" => {
      redo = tab.bounding_box(css("[aria-label=Redo]"))
      tab.point_at(css("html"), redo.x + 5.0, redo.y + 5.0)
      tab.pointer_down()
    }
    else => tab.finger_down(css("#streets"), 5.0, 5.0)
  }

  expect not says_crossing(tab)
}

test "the message fits, and moves none of the keys" {
  tab = open_tab("/?district=downtown&puzzle=1")
  tab.resize(each(320, 360, 720, 1280), 800)
  before = tab.bounding_boxes(css(".keypad button"))
  tab.press("x")
  message = tab.bounding_box(css(".keypad [role=status]"))
  expect tab.bounding_boxes(css(".keypad button")) == before
  expect not before.any(it => it.overlaps(message))
}

const keys_to_try: List<Text> = ["x", "3", "7", "escape", "shift", "n", "s", "tab", "q", "ctrl+3"]

type KeyIndex = Int where 0 <= it < keys_to_try.size
type Presses = List<KeyIndex> where it.size <= 6

test "whatever was pressed before, a digit crosses out just when the keypad says so" (
  presses: Presses,
) {
  set_time_limit(3m)
  tab = open_tab("/")
  var is_waiting = false
  for index in presses {
    key = keys_to_try[index]
    tab.press(key)
    if key != "shift" { is_waiting = key == "x" and not is_waiting }
    expect says_crossing(tab) == is_waiting
  }

  tab.press("2")
  expect tab.attribute("Cross out 2", "aria-pressed") == "{is_waiting}"
  expect tab.attribute("Start on 2", "aria-pressed") == "{not is_waiting}"
}

// The test browser's keyboard is American, so this is how a French one reports its 3.
expect shortcuts.keys_of(KeyEvent { key: "3", code: "Digit3", shift: true }) == "3"
