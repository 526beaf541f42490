import random
import test_tabs { BrowserTab, css, open_tab, role }
import ../helpers { cross_out, fill, map_color, names_aside, note_at, pick, set_aside, start_over }

with test_tabs

fn open_with_rosa_explained() -> BrowserTab {
  tab = open_tab("/")
  fill(tab, "A", 1)
  fill(tab, "D", 0)
  tab
}

test "an explained report that's set aside is just a name, until it's brought back" {
  tab = open_with_rosa_explained()
  whole = tab.texts(css(".report"))
  tab.click("Set aside")
  expect tab.texts(css(".report")) == ["Rosa"] + whole[1..]
  expect tab.is_focused("Bring back") and tab.texts(css("#tally")) == ["1 of 6 explained"]
  expect tab.attribute(css("#diagram"), "aria-description") == "Reaches D at 2, A at 3."
  pick(tab, "Theo")
  expect tab.texts(css(".study button")) == ["Set aside"]
  pick(tab, "Rosa")
  expect names_aside(tab) == ["Rosa"] and tab.texts(css(".study button")) == ["Bring back"]
  expect tab.is_visible("Rosa’s trip") and map_color(tab, 167.0, 280.0) == colors.courier(0)
  tab.press("s")
  expect tab.texts(css(".report")) == whole and tab.is_focused(css("#report-0"))
  expect tab.attribute(css("#report-0 .mark"), "aria-label") == "Explained"
}

test "a screen reader is told that a report is set aside" {
  tab = open_tab("/")
  whole = tab.name_of(css("#report-1"))
  set_aside(tab, "Theo")
  expect tab.name_of(css("#report-1")) == "Theo, set aside, Has more to tell"
  expect tab.has_text(css(".reports [role=status]"), "Theo’s report is set aside.")
  tab.click("Bring back")
  expect tab.name_of(css("#report-1")) == whole
  expect not tab.has_text(css(".reports"), "set aside")
}

test "Undo and Redo pass a setting aside by" {
  tab = open_tab("/")
  fill(tab, "A", 1)
  cross_out(tab, "D", [3, 4, 5])
  fill(tab, "D", 0)
  set_aside(tab, "Rosa")
  tab.click("Undo")
  expect note_at(tab, "D") == "Starts on 0, 1 or 2" and names_aside(tab) == ["Rosa"]
  tab.click("Bring back")
  expect tab.attribute(css("#report-0 .mark"), "aria-label") == "Open"
  tab.click("Redo")
  expect note_at(tab, "D") == "Starts on 0" and names_aside(tab).is_empty()
}

test "the reports come back on a reload, another puzzle, or erasing the notes" {
  tab = open_with_rosa_explained()
  set_aside(tab, "Rosa")
  tab.click("Start over")
  tab.click("Keep them")
  for same_puzzle in ["Market", "Normal"] { tab.click(role(:button, same_puzzle)) }
  expect names_aside(tab) == ["Rosa"]
  tab.reload()
  expect names_aside(tab).is_empty()
  expect note_at(tab, "A") == "Starts on 1" and note_at(tab, "D") == "Starts on 0"
  for level in ["Hard", "Normal"] {
    set_aside(tab, "Rosa")
    expect names_aside(tab) == ["Rosa"]
    tab.click(level)
    expect names_aside(tab).is_empty()
  }

  for courier in ["Rosa", "Zeke"] { set_aside(tab, courier) }
  start_over(tab)
  expect names_aside(tab).is_empty()
  tab.click("Undo")
  expect names_aside(tab).is_empty() and note_at(tab, "A") == "Starts on 1"
}

test "each tab has its own reports aside, whatever the other writes or erases" {
  (left, right) = (open_tab("/"), open_tab("/"))
  set_aside(left, "Theo")
  set_aside(right, "Uma")
  fill(right, "B", 4)
  expect note_at(left, "B") == "Starts on 4"
  expect names_aside(left) == ["Theo"] and names_aside(right) == ["Uma"]
  start_over(right)
  expect note_at(left, "B") == "Unknown" and names_aside(left) == ["Theo"]
}

test "a hint may select a report that's set aside, and leaves it there" {
  tab = open_tab("/")
  set_aside(tab, "Zeke")
  pick(tab, "Theo")
  tab.click("Hint")
  expect tab.is_visible("Zeke’s trip") and names_aside(tab) == ["Zeke"]
  tab.click("Fill in 0")
  expect note_at(tab, "D") == "Starts on 0" and names_aside(tab) == ["Zeke"]
}

// All that the player has written or been told, and all that's saved.
fn play_so_far(tab: BrowserTab) -> List<Text?> {
  ["A", "B", "C", "D"].map(junction => note_at(tab, junction))
    + tab.texts(css("#tally, .hinting, .finale h2")).map(text => some(text))
    + ["Undo", "Redo"].map(button => some("{tab.is_disabled(role(:button, button))}"))
    + tab.stored_keys(:local).map(key => tab.stored(:local, key))
}

// Like s, q ends the wait after x, and it does nothing else.
fn press_in_both(tab: BrowserTab, plain: BrowserTab, key: Str) {
  for pressed in [key, "s"] { tab.press(pressed) }
  for pressed in [key, "q"] { plain.press(pressed) }
  expect play_so_far(tab) == play_so_far(plain)
}

const keys_to_try: List<Text> = ["h", "2", "x", "right", "n", "ctrl+z", "ctrl+shift+z"]

test "play goes just the same with s pressed after every key, and so do the hints to the end" {
  set_time_limit(3m)
  address = "/?district=village&puzzle=3&level={each("normal", "hard")}"
  (tab, plain) = (open_tab(address), open_tab(address, browser: "plain"))
  var rng = random.new(1), keys = keys_to_try + keys_to_try + keys_to_try
  rng.shuffle(edit keys)
  for key in keys { press_in_both(tab, plain, key) }
  while not plain.is_visible(css(".finale")) { press_in_both(tab, plain, "h") }
}
