import random
import test_tabs { BoundingBox, BrowserTab, css, open_tab, wait }
import ../helpers {
  cross_out, fill, map_color, names_aside, open_on_screen, pick, set_aside, show_solution,
  start_over,
}
import ../rules/puzzle { Puzzle }
import ../rules/town { District }

with test_tabs

test "each report gives its times, its route and where the courier complained" {
  tab = open_tab("/")
  expect tab.texts(css(".times")) == ["1 → 5", "4 → 15", "0 → 6", "2 → 8", "0 → 3", "6 → 14"]
  expect tab.texts(css("#report-5 .stop")) == ["D", "E", "B"]
  expect tab.texts(css("#report-5 .complaint")) == ["D", "B"]
  pick(tab, "Zeke")
  expect tab.has_text(css(".itinerary"), "Left the toy shop at 6, reached the florist at 14.")
  expect tab.texts(css("q"))
    == ["I sat at D for 2 whole beats! Red at B, of course. I didn’t count how long."]
  expect tab.is_visible("4 blocks, so 4 beats of waiting")
}

test "the map has just the selected courier's route" {
  tab = open_tab("/")
  expect map_color(tab, 167.0, 280.0) == colors.courier(0)
  expect map_color(tab, 208.0, 234.0) == colors.complaint
  pick(tab, "Yara")
  expect map_color(tab, 167.0, 280.0) == "#000000"
  expect map_color(tab, 433.0, 280.0) == colors.courier(4)
}

test "a report is marked as the notes explain it or contradict it" {
  tab = open_tab("/")
  pick(tab, "Yara")
  fill(tab, "C", 5)
  expect tab.is_visible("Yara’s trip is still possible.")
  fill(tab, "F", 4)
  expect tab.texts(css("#tally")) == ["1 of 6 explained"]
  expect tab.texts(css(".report:has(.explained) strong")) == ["Yara"]

  // Yara gets to F at 2, and north–south would then be red until 5.
  fill(tab, "F", 2)
  expect tab.is_visible("Too late: Yara couldn’t arrive until 6, but did at 3.")
  expect tab.texts(css(".report:has(.clash) strong")) == ["Yara"]
}

fn mark_of(tab: BrowserTab, courier: Str) -> Text? {
  index = try tab.texts(css(".report strong")).find(courier)
  mark = css("#report-{index} [role=img].mark")
  if tab.is_visible(mark) { tab.attribute(mark, "aria-label") } else { none }
}

test "a report has more to tell until all that it rules out is crossed out" {
  tab = open_tab("/")
  expect tab.count(css(".mark[aria-label='Has more to tell']")) == 6
  fill(tab, "A", 1)
  expect mark_of(tab, "Rosa") == "Has more to tell"
  cross_out(tab, "D", [4, 5])
  expect mark_of(tab, "Rosa") == "Has more to tell"
  tab.hover("Start on 0")
  expect tab.is_visible("Trying 0 at D. Your timings explain Rosa’s trip.")
  expect mark_of(tab, "Rosa") == "Has more to tell"
  cross_out(tab, "D", [3])
  expect mark_of(tab, "Rosa") == "Open"
  fill(tab, "D", 0)
  expect mark_of(tab, "Rosa") == "Explained" and tab.texts(css("#tally")) == ["1 of 6 explained"]
}

test "a new note can give a report more to tell again" {
  tab = open_tab("/")
  cross_out(tab, "E", [1])
  cross_out(tab, "B", [2])
  cross_out(tab, "C", [0, 1, 2])
  expect mark_of(tab, "Uma") == "Open"
  fill(tab, "B", 4)
  expect mark_of(tab, "Uma") == "Has more to tell"
  tab.click("Undo")
  expect mark_of(tab, "Uma") == "Open"
}

test "what a report has to tell goes by the notes, even when they're wrong" {
  tab = open_tab("/")
  fill(tab, "C", 0)
  expect mark_of(tab, "Uma") == "Contradicted" and mark_of(tab, "Yara") == "Has more to tell"
  cross_out(tab, "F", [0, 1, 2])
  expect mark_of(tab, "Yara") == "Open"
}

test "a report that's aside says that it has more to tell, until it hasn't" {
  tab = open_tab("/")
  set_aside(tab, "Rosa")
  expect names_aside(tab) == ["Rosa"] and mark_of(tab, "Rosa") == "Has more to tell"
  fill(tab, "A", 1)
  fill(tab, "D", 0)
  expect mark_of(tab, "Rosa") is none and tab.name_of(css("#report-0")) == "Rosa, set aside"
  tab.click("Undo")
  expect names_aside(tab) == ["Rosa"] and mark_of(tab, "Rosa") == "Has more to tell"
  expect tab.name_of(css("#report-0")) == "Rosa, set aside, Has more to tell"
}

test "a new note can give a report that's aside more to tell, or contradict it" {
  set_time_limit(2m)
  tab = open_tab("/")
  tab.resize(each(1280, 390), 800)
  cross_out(tab, "E", [1])
  cross_out(tab, "B", [2])
  cross_out(tab, "C", [0, 1, 2])
  set_aside(tab, "Uma")
  expect names_aside(tab) == ["Uma"] and mark_of(tab, "Uma") is none
  fill(tab, "B", 4)
  expect names_aside(tab) == ["Uma"] and mark_of(tab, "Uma") == "Has more to tell"
  pick(tab, "Theo")
  tab.press("n")
  expect tab.is_visible("Wen’s trip")
  start_over(tab)
  set_aside(tab, "Uma")
  fill(tab, "C", 0)
  expect names_aside(tab) == ["Uma"] and mark_of(tab, "Uma") == "Contradicted"
  expect tab.name_of(css("#report-2")) == "Uma, set aside, Contradicted"
}

fn set_all_aside(tab: BrowserTab) {
  for index in 0..tab.count(css(".report")) {
    tab.click(css("#report-{index}"))
    tab.press("s")
  }
}

const keys_to_try: List<Text> = ["h", "h", "0", "2", "x", "5", "right", "down", "left", "ctrl+z"]

test "through a whole game, a small report has more to tell or is contradicted as a whole one is" {
  set_time_limit(3m)
  address = "/?district=village&puzzle=3&level={each("normal", "hard")}"
  (small, whole) = (open_tab(address), open_tab(address, browser: "whole"))
  set_all_aside(small)
  var rng = random.new(1), keys = keys_to_try + keys_to_try, seen = Set<Text>()
  rng.shuffle(edit keys)
  while not whole.is_visible(css(".finale")) {
    key = keys.pop() else "h"
    for tab in [small, whole] { tab.press(key) }
    for index, courier in whole.texts(css(".report strong")) {
      mark = whole.attribute(css("#report-{index} .mark"), "aria-label") else panic("it has a mark")
      seen.add(mark)
      is_news = mark is "Has more to tell" | "Contradicted"
      expect mark_of(small, courier) == if is_news { some(mark) } else { none }
      expect small.name_of(css("#report-{index}"))
        == if is_news { "{courier}, set aside, {mark}" } else { "{courier}, set aside" }
    }
  }

  expect seen.size == 4
}

// How many of these reports show in full, without scrolling the list.
fn count_in_view(tab: BrowserTab, selector: Str) -> Int {
  list = tab.bounding_box(css("#reports"))
  tab.bounding_boxes(css(selector)).count(box => is_inside(box, list))
}

// The list scrolls by whole pixels.
fn is_inside(box: BoundingBox, frame: BoundingBox) -> Bool {
  frame.x - 1.0 < box.x
    and box.x + box.width < frame.x + frame.width + 1.0
    and frame.y - 1.0 < box.y
    and box.y + box.height < frame.y + frame.height + 1.0
}

test "with all fifteen reports aside, the names are in view and every courier still rides" {
  set_time_limit(2m)
  tab = open_tab("/?district=downtown&puzzle=7")
  tab.resize(1280, 800)
  tab.set_frame_rate(4)
  show_solution(tab)
  set_all_aside(tab)
  expect count_in_view(tab, ".aside") == 15 and tab.is_visible("15 of 15 explained")
  pick(tab, "Uma")
  for key in ["n", "p"] {
    tab.press(key)
    expect tab.is_visible("Uma’s trip")
  }

  wait(20s)
  expect tab.texts(css("#clock")) == ["Time 25 · 15 of 15 delivered"]
  tab.resize(390, 800)
  expect count_in_view(tab, ".aside") >= 4 and not tab.overflows_horizontally(css("html"))
}

test "a small report's mark is beside the name, and moves nothing as it comes and goes" {
  set_time_limit(2m)
  tab = open_tab("/")
  tab.resize(each(1280, 390), 800)
  set_all_aside(tab)
  reports = tab.bounding_boxes(css(".report"))
  couriers = tab.bounding_boxes(css(".report strong"))
  marks = tab.bounding_boxes(css(".report .mark"))
  for index, name in couriers {
    mark = marks[index]
    expect is_inside(mark, reports[index]) and mark.width >= 14.0
    expect name.x - reports[index].x < 12.0 and 0.0 <= mark.x - name.x - name.width < 10.0
    expect name.y < mark.y + mark.height / 2.0 < name.y + name.height
  }

  show_solution(tab)
  expect tab.count(css(".report .mark")) == 0
  for index, plain in tab.bounding_boxes(css(".report")) {
    expect (plain.width - reports[index].width).abs() < 0.1
      and plain.height == reports[index].height
  }
}

// Only the Old Town has routes past just one light, which make the narrowest reports. In No. 5
// that's Rosa's, whose name is the widest that such a report ever has.
test "a report that's set aside takes half the room or less, in the list and in the strip" {
  set_time_limit(2m)
  tab = open_tab(
    "/?district={each("village&puzzle=2", "village&puzzle=5", "downtown&puzzle=7&level=hard")}"
  )
  is_strip = each(false, true)
  tab.resize(if is_strip { 390 } else { 1280 }, 800)
  whole = tab.bounding_boxes(css(".report"))
  set_all_aside(tab)
  for index, small in tab.bounding_boxes(css(".report")) {
    if is_strip {
      expect small.width <= whole[index].width / 2.0
    } else {
      expect small.height <= whole[index].height / 2.0
    }

    expect min(small.width, small.height) >= 24.0
  }
}

test "every report can be picked and brought back by mouse, touch or keyboard" {
  set_time_limit(2m)
  way = each("mouse", "touch", "keyboard")
  tab = open_on_screen(if way == "touch" { 390 } else { 1280 }, 800, is_touch: way == "touch")
  set_all_aside(tab)
  tab.focus("How to play")
  for index in 0..6 {
    expect names_aside(tab) == List.filled_by(6 - index, later => names.courier(index + later))
    match way {
      "mouse" => for target in [css("#report-{index}"), "Bring back"] { tab.click(target) }
      "touch" => for target in [css("#report-{index}"), "Bring back"] { tab.tap(target) }
      else => for key in ["tab", "enter", "s"] { tab.press(key) }
    }
  }

  expect names_aside(tab).is_empty()
}

test "the selected report stays in sight as it, or all of them, come back" {
  set_time_limit(2m)
  tab = open_tab("/?district=downtown&puzzle=7")
  tab.resize(each(390, 1280), 800)
  tab.press("1")
  set_all_aside(tab)
  if each(true, false) { tab.press("s") } else { start_over(tab) }
  expect count_in_view(tab, "#report-14:not(.aside)") == 1
}

// The page makes its puzzles in JavaScript, and the tests that pin them run as native code.
test "the browser makes the same puzzle from the last number" {
  tab = open_tab("/?district=downtown&puzzle=999999")
  expect tab.texts(css(".times")).join(", ")
    == "7 → 24, 0 → 4, 6 → 12, 4 → 15, 5 → 11, 2 → 11, 0 → 9, 7 → 21, 7 → 16, 6 → 20, 7 → 18, 2 → 7"
  expect tab.texts(css(".complaint")).join("") == "NKLPHJIGMNKPCBFE"
  expect tab.texts(css("#report-0 .stop")) == ["N", "J", "K", "L", "P"]
}

test "the browser makes the same Hard puzzle as the rules do" {
  district = each(District.all)
  tab = open_tab("/?district={district.name}&puzzle=999999&level=hard")
  trips = Puzzle(district, 999_999, level: :hard).trips
  stops = trips.flat_map(trip => trip.stops)
  expect tab.texts(css(".times")) == trips.map(trip => "{trip.departure} → {trip.arrival}")
  expect tab.texts(css(".stop")) == stops.map(stop => names.junction(stop.junction))
  expect tab.count(css(".complaint")) == stops.count(stop => stop.complaint != :nothing)
}
