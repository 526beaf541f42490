// Setting a report aside: what it leaves alone, its keys, its mark and its size.
import random
import test_tabs { BoundingBox, BrowserTab, css, open_tab, role, wait }
import ./draw/colors
import ./helpers {
  cross_out, fill, hold, map_color, mark_of, note_at, open_on_screen, pick, show_solution,
  start_over,
}
import ./names

with test_tabs

fn set_aside(tab: BrowserTab, courier: Str) {
  pick(tab, courier)
  tab.click("Set aside")
}

fn names_aside(tab: BrowserTab) -> List<Text> { tab.texts(css(".report.aside")) }

fn set_all_aside(tab: BrowserTab) {
  for index in 0..tab.count(css(".report")) {
    tab.click(css("#report-{index}"))
    tab.press("s")
  }
}

fn open_with_rosa_explained() -> BrowserTab {
  tab = open_tab("/")
  fill(tab, "A", 1)
  fill(tab, "D", 0)
  tab
}

test "an explained report that's set aside is just a name, until it's brought back" {
  tab = open_with_rosa_explained()
  whole = tab.texts(css(".report"))
  tab.click("Set aside")
  expect tab.texts(css(".report")) == ["Rosa"] + whole[1..]
  expect tab.is_focused("Bring back") and tab.texts(css("#tally")) == ["1 of 6 explained"]
  expect tab.attribute(css("#diagram"), "aria-description") == "Reaches D at 2, A at 3."
  pick(tab, "Theo")
  expect tab.texts(css(".study button")) == ["Set aside"]
  pick(tab, "Rosa")
  expect names_aside(tab) == ["Rosa"] and tab.texts(css(".study button")) == ["Bring back"]
  expect tab.is_visible("Rosa’s trip") and map_color(tab, 167.0, 280.0) == colors.courier(0)
  tab.press("s")
  expect tab.texts(css(".report")) == whole and tab.is_focused(css("#report-0"))
  expect tab.attribute(css("#report-0 .mark"), "aria-label") == "Explained"
}

test "a screen reader is told that a report is set aside" {
  tab = open_tab("/")
  whole = tab.name_of(css("#report-1"))
  set_aside(tab, "Theo")
  expect tab.name_of(css("#report-1")) == "Theo, set aside, Has more to tell"
  expect tab.has_text(css(".reports [role=status]"), "Theo’s report is set aside.")
  tab.click("Bring back")
  expect tab.name_of(css("#report-1")) == whole
  expect not tab.has_text(css(".reports"), "set aside")
}

test "Undo and Redo pass a setting aside by" {
  tab = open_tab("/")
  fill(tab, "A", 1)
  cross_out(tab, "D", [3, 4, 5])
  fill(tab, "D", 0)
  set_aside(tab, "Rosa")
  tab.click("Undo")
  expect note_at(tab, "D") == "Starts on 0, 1 or 2" and names_aside(tab) == ["Rosa"]
  tab.click("Bring back")
  expect tab.attribute(css("#report-0 .mark"), "aria-label") == "Open"
  tab.click("Redo")
  expect note_at(tab, "D") == "Starts on 0" and names_aside(tab).is_empty()
}

test "the reports come back on a reload, another puzzle, or erasing the notes" {
  tab = open_with_rosa_explained()
  set_aside(tab, "Rosa")
  tab.click("Start over")
  tab.click("Keep them")
  for same_puzzle in ["Market", "Normal"] { tab.click(role(:button, same_puzzle)) }
  expect names_aside(tab) == ["Rosa"]
  tab.reload()
  expect names_aside(tab).is_empty()
  expect note_at(tab, "A") == "Starts on 1" and note_at(tab, "D") == "Starts on 0"
  for level in ["Hard", "Normal"] {
    set_aside(tab, "Rosa")
    expect names_aside(tab) == ["Rosa"]
    tab.click(level)
    expect names_aside(tab).is_empty()
  }

  for courier in ["Rosa", "Zeke"] { set_aside(tab, courier) }
  start_over(tab)
  expect names_aside(tab).is_empty()
  tab.click("Undo")
  expect names_aside(tab).is_empty() and note_at(tab, "A") == "Starts on 1"
}

test "each tab has its own reports aside, whatever the other writes or erases" {
  (left, right) = (open_tab("/"), open_tab("/"))
  set_aside(left, "Theo")
  set_aside(right, "Uma")
  fill(right, "B", 4)
  expect note_at(left, "B") == "Starts on 4"
  expect names_aside(left) == ["Theo"] and names_aside(right) == ["Uma"]
  start_over(right)
  expect note_at(left, "B") == "Unknown" and names_aside(left) == ["Theo"]
}

test "a hint may select a report that's set aside, and leaves it there" {
  tab = open_tab("/")
  set_aside(tab, "Zeke")
  pick(tab, "Theo")
  tab.click("Hint")
  expect tab.is_visible("Zeke’s trip") and names_aside(tab) == ["Zeke"]
  tab.click("Fill in 0")
  expect note_at(tab, "D") == "Starts on 0" and names_aside(tab) == ["Zeke"]
}

// All that the player has written or been told, and all that's saved.
fn play_so_far(tab: BrowserTab) -> List<Text?> {
  ["A", "B", "C", "D"].map(junction => note_at(tab, junction))
    + tab.texts(css("#tally, .hinting, .finale h2")).map(text => some(text))
    + ["Undo", "Redo"].map(button => some("{tab.is_disabled(role(:button, button))}"))
    + tab.stored_keys(:local).map(key => tab.stored(:local, key))
}

// Like s, q ends the wait after x, and it does nothing else.
fn press_in_both(tab: BrowserTab, plain: BrowserTab, key: Str) {
  for pressed in [key, "s"] { tab.press(pressed) }
  for pressed in [key, "q"] { plain.press(pressed) }
  expect play_so_far(tab) == play_so_far(plain)
}

const keys_to_try: List<Text> = ["h", "2", "x", "right", "n", "ctrl+z", "ctrl+shift+z"]

test "play goes just the same with s pressed after every key, and so do the hints to the end" {
  set_time_limit(3m)
  address = "/?district=village&puzzle=3&level={each("normal", "hard")}"
  (tab, plain) = (open_tab(address), open_tab(address, browser: "plain"))
  var rng = random.new(1), keys = keys_to_try + keys_to_try + keys_to_try
  rng.shuffle(edit keys)
  for key in keys { press_in_both(tab, plain, key) }
  while not plain.is_visible(css(".finale")) { press_in_both(tab, plain, "h") }
}

fn selected_after(tab: BrowserTab, keys: [Str]) -> List<Text> {
  var selected = List<Text>()
  for key in keys {
    tab.press(key)
    selected += tab.texts(css(".report[aria-pressed=true] strong"))
  }

  selected
}

test "n and p skip the reports that are set aside, and the tally doesn't" {
  tab = open_tab("/")
  for (junction, beat) in [("A", 1), ("B", 4), ("D", 0), ("E", 3)] { fill(tab, junction, beat) }
  for courier in ["Theo", "Zeke"] { set_aside(tab, courier) }
  pick(tab, "Rosa")
  expect selected_after(tab, ["n", "p", "p", "n"]) == ["Uma", "Rosa", "Yara", "Rosa"]
  pick(tab, "Theo")
  expect selected_after(tab, ["n"]) == ["Uma"]
  expect tab.texts(css("#tally")) == ["3 of 6 explained"]
}

test "n and p go to the last whole report, and stay there" {
  tab = open_tab("/")
  for _ in 0..5 {
    for key in ["s", "n"] { tab.press(key) }
  }

  pick(tab, "Uma")
  expect selected_after(tab, ["p", "p", "n"]) == ["Zeke", "Zeke", "Zeke"]
}

test "a held s is one press" {
  tab = open_tab("/")
  repeats = each(1, 2)
  hold(tab, "s", repeats)
  expect names_aside(tab) == ["Rosa"]
  hold(tab, "s", repeats)
  expect names_aside(tab).is_empty()
}

test "s leaves a hint showing, and ends the wait after x" {
  tab = open_tab("/")
  fill(tab, "A", 1)
  fill(tab, "D", 0)
  tab.click("Hint")
  advice = tab.texts(css(".hinting #advice"))
  pick(tab, "Rosa")
  tab.press("s")
  expect names_aside(tab) == ["Rosa"]
  expect advice.size == 1 and tab.texts(css(".hinting #advice")) == advice
  tab.click("Junction F")
  for key in ["x", "s", "4"] { tab.press(key) }
  expect names_aside(tab).is_empty() and note_at(tab, "F") == "Starts on 4"
}

test "a report that's aside says that it has more to tell, until it hasn't" {
  tab = open_tab("/")
  set_aside(tab, "Rosa")
  expect names_aside(tab) == ["Rosa"] and mark_of(tab, "Rosa") == "Has more to tell"
  fill(tab, "A", 1)
  fill(tab, "D", 0)
  expect mark_of(tab, "Rosa") is none and tab.name_of(css("#report-0")) == "Rosa, set aside"
  tab.click("Undo")
  expect names_aside(tab) == ["Rosa"] and mark_of(tab, "Rosa") == "Has more to tell"
  expect tab.name_of(css("#report-0")) == "Rosa, set aside, Has more to tell"
}

test "a new note can give a report that's aside more to tell, or contradict it" {
  set_time_limit(2m)
  tab = open_tab("/")
  tab.resize(each(1280, 390), 800)
  cross_out(tab, "E", [1])
  cross_out(tab, "B", [2])
  cross_out(tab, "C", [0, 1, 2])
  set_aside(tab, "Uma")
  expect names_aside(tab) == ["Uma"] and mark_of(tab, "Uma") is none
  fill(tab, "B", 4)
  expect names_aside(tab) == ["Uma"] and mark_of(tab, "Uma") == "Has more to tell"
  pick(tab, "Theo")
  tab.press("n")
  expect tab.is_visible("Wen’s trip")
  start_over(tab)
  set_aside(tab, "Uma")
  fill(tab, "C", 0)
  expect names_aside(tab) == ["Uma"] and mark_of(tab, "Uma") == "Contradicted"
  expect tab.name_of(css("#report-2")) == "Uma, set aside, Contradicted"
}

const keys_that_change_marks: List<Text> = [
  "h", "h", "0", "2", "x", "5", "right", "down", "left", "ctrl+z",
]

test "through a whole game, a small report has more to tell or is contradicted as a whole one is" {
  set_time_limit(3m)
  address = "/?district=village&puzzle=3&level={each("normal", "hard")}"
  (small, whole) = (open_tab(address), open_tab(address, browser: "whole"))
  set_all_aside(small)
  var rng = random.new(1)
  var keys = keys_that_change_marks + keys_that_change_marks
  var seen = Set<Text>()
  rng.shuffle(edit keys)
  while not whole.is_visible(css(".finale")) {
    key = keys.pop() else "h"
    for tab in [small, whole] { tab.press(key) }
    for index, courier in whole.texts(css(".report strong")) {
      mark = whole.attribute(css("#report-{index} .mark"), "aria-label") else panic("it has a mark")
      seen.add(mark)
      is_news = mark is "Has more to tell" | "Contradicted"
      expect mark_of(small, courier) == if is_news { some(mark) } else { none }
      expect small.name_of(css("#report-{index}"))
        == if is_news { "{courier}, set aside, {mark}" } else { "{courier}, set aside" }
    }
  }

  expect seen.size == 4
}

// How many of these reports show in full, without scrolling the list.
fn count_in_view(tab: BrowserTab, selector: Str) -> Int {
  list = tab.bounding_box(css("#reports"))
  tab.bounding_boxes(css(selector)).count(box => is_inside(box, list))
}

// The list scrolls by whole pixels.
fn is_inside(box: BoundingBox, frame: BoundingBox) -> Bool {
  frame.x - 1.0 < box.x
    and box.x + box.width < frame.x + frame.width + 1.0
    and frame.y - 1.0 < box.y
    and box.y + box.height < frame.y + frame.height + 1.0
}

test "with all fifteen reports aside, the names are in view and every courier still rides" {
  set_time_limit(2m)
  tab = open_tab("/?district=downtown&puzzle=7")
  tab.resize(1280, 800)
  tab.set_frame_rate(4)
  show_solution(tab)
  set_all_aside(tab)
  expect count_in_view(tab, ".aside") == 15 and tab.is_visible("15 of 15 explained")
  pick(tab, "Uma")
  for key in ["n", "p"] {
    tab.press(key)
    expect tab.is_visible("Uma’s trip")
  }

  wait(20s)
  expect tab.texts(css("#clock")) == ["Time 25 · 15 of 15 delivered"]
  tab.resize(390, 800)
  expect count_in_view(tab, ".aside") >= 4 and not tab.overflows_horizontally(css("html"))
}

test "a small report's mark is beside the name, and moves nothing as it comes and goes" {
  set_time_limit(2m)
  tab = open_tab("/")
  tab.resize(each(1280, 390), 800)
  set_all_aside(tab)
  reports = tab.bounding_boxes(css(".report"))
  couriers = tab.bounding_boxes(css(".report strong"))
  marks = tab.bounding_boxes(css(".report .mark"))
  for index, name in couriers {
    mark = marks[index]
    expect is_inside(mark, reports[index]) and mark.width >= 14.0
    expect name.x - reports[index].x < 12.0 and 0.0 <= mark.x - name.x - name.width < 10.0
    expect name.y < mark.y + mark.height / 2.0 < name.y + name.height
  }

  show_solution(tab)
  expect tab.count(css(".report .mark")) == 0
  for index, plain in tab.bounding_boxes(css(".report")) {
    expect (plain.width - reports[index].width).abs() < 0.1
      and plain.height == reports[index].height
  }
}

// Only the Old Town has routes past just one light, which make the narrowest reports. In No. 5
// that's Rosa's, whose name is the widest that such a report ever has.
test "a report that's set aside takes half the room or less, in the list and in the strip" {
  set_time_limit(2m)
  tab = open_tab(
    "/?district={each("village&puzzle=2", "village&puzzle=5", "downtown&puzzle=7&level=hard")}"
  )
  is_strip = each(false, true)
  tab.resize(if is_strip { 390 } else { 1280 }, 800)
  whole = tab.bounding_boxes(css(".report"))
  set_all_aside(tab)
  for index, small in tab.bounding_boxes(css(".report")) {
    if is_strip {
      expect small.width <= whole[index].width / 2.0
    } else {
      expect small.height <= whole[index].height / 2.0
    }

    expect min(small.width, small.height) >= 24.0
  }
}

test "every report can be picked and brought back by mouse, touch or keyboard" {
  set_time_limit(2m)
  way = each("mouse", "touch", "keyboard")
  tab = open_on_screen(if way == "touch" { 390 } else { 1280 }, 800, is_touch: way == "touch")
  set_all_aside(tab)
  tab.focus("How to play")
  for index in 0..6 {
    expect names_aside(tab) == List.filled_by(6 - index, later => names.courier(index + later))
    match way {
      "mouse" => for target in [css("#report-{index}"), "Bring back"] { tab.click(target) }
      "touch" => for target in [css("#report-{index}"), "Bring back"] { tab.tap(target) }
      else => for key in ["tab", "enter", "s"] { tab.press(key) }
    }
  }

  expect names_aside(tab).is_empty()
}

test "the selected report stays in sight as it, or all of them, come back" {
  set_time_limit(2m)
  tab = open_tab("/?district=downtown&puzzle=7")
  tab.resize(each(390, 1280), 800)
  tab.press("1")
  set_all_aside(tab)
  if each(true, false) { tab.press("s") } else { start_over(tab) }
  expect count_in_view(tab, "#report-14:not(.aside)") == 1
}
