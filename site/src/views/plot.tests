import test_tabs { BrowserTab, css, open_tab }
import ../helpers { color_at, fill, note_at, open_on_screen, pick }
import ../ruler { Axes, Ruler, rosas_axes }

with test_tabs

// Uma rides four blocks, by E, B and C, from time 0 to 6.
const umas_axes = Axes { first_time: 0.0, last_time: 14.0, blocks: 4.0 }

fn place(tab: BrowserTab, time: F64, distance: F64) -> (F64, F64) {
  Ruler(tab, umas_axes).place(time, distance)
}

fn color(tab: BrowserTab, time: F64, distance: F64) -> Text {
  (x, y) = place(tab, time, distance)
  color_at(tab, "#diagram", x, y)
}

fn open_uma() -> BrowserTab {
  tab = open_tab("/")
  pick(tab, "Uma")
  tab
}

fn description(tab: BrowserTab) -> Text? { tab.attribute(css("#diagram"), "aria-description") }

test "the earliest and latest progress close in as signals are filled in" {
  tab = open_uma()
  expect description(tab) == "Reaches E at 1, B from 2 to 4, C from 3 to 5."
  expect color(tab, 1.5, 1.5) == colors.courier(2)

  // The latest is dashed, and leaves E at 3.
  along = [0.3, 0.35, 0.4, 0.45, 0.5, 0.55]
  expect along.any(part => color(tab, 3.0 + part, 1.0 + part) == colors.courier(2))

  // The band lies between the edges, and is neither the gray past them nor the bare canvas.
  expect color(tab, 2.1, 1.4) == color(tab, 3.1, 1.4)
  expect color(tab, 3.1, 1.4) != color(tab, 4.1, 1.4) and color(tab, 5.5, 1.4) == "#000000"

  // North–south at E is now red until 3, which uses up both of Uma's beats of waiting.
  fill(tab, "E", 0)
  expect description(tab) == "Reaches E at 1, B at 4, C at 5."
  expect color(tab, 3.5, 1.5) == colors.courier(2) and color(tab, 1.5, 1.5) == "#000000"
}

test "the arrival turns red when the notes can't meet it" {
  tab = open_uma()
  expect color(tab, 6.0, 4.0) == colors.courier(2)
  fill(tab, "E", 1)
  expect color(tab, 6.0, 4.0) == colors.red and color(tab, 4.5, 1.5) == colors.dim
  expect description(tab) == "No ride matches the report."
}

test "a strip has the colors of the street that the courier comes in by" {
  tab = open_uma()
  fill(tab, "B", 1)
  fill(tab, "C", 1)
  times = [9.5, 10.5, 12.5, 13.5]
  (red, green) = (colors.red, colors.green)
  expect times.map(time => color(tab, time, 2.0)) == [red, green, green, red]
  expect times.map(time => color(tab, time, 3.0)) == [green, red, red, green]
  expect color(tab, 9.5, 1.0) == colors.line

  // The start is marked where east–west turns green, which is where this strip turns red.
  (x, y) = place(tab, 13.0, 2.0)
  expect color_at(tab, "#diagram", x, y + 14.0) == colors.amber
}

// Rosa waits at A from 3 to 4, two of her three blocks up.
test "a wait's label is just over the wait" {
  tab = open_tab("/")
  ruler = Ruler(tab, rosas_axes)
  (x, y) = ruler.place(3.5, 2.0)
  expect color_at(tab, "#diagram", x, y) == colors.courier(0)
  expect color_at(tab, "#diagram", x, y - 23.5) == colors.complaint
  expect color_at(tab, "#diagram", ruler.width - 38.0, y - 23.5) != colors.complaint
}

fn point(tab: BrowserTab, time: F64, distance: F64) {
  (x, y) = place(tab, time, distance)
  tab.point_at(css("#diagram"), x, y)
}

fn press(tab: BrowserTab, time: F64, distance: F64) {
  point(tab, time, distance)
  tab.pointer_down()
}

test "a press on a blank strip turns it green from that time" {
  tab = open_uma()
  for distance in [2.0, 3.0] {
    press(tab, 7.2, distance)
    tab.pointer_up()
  }

  expect note_at(tab, "B") == "Starts on 4" and note_at(tab, "C") == "Starts on 1"
  expect tab.texts(css(".keypad h2")) == ["Junction C"]
}

fn click_strip_of_a(tab: BrowserTab, time: F64, is_right_button: Bool = false) {
  (x, y) = Ruler(tab, rosas_axes).place(time, 2.0)
  tab.point_at(css("#diagram"), x, y)
  if is_right_button { return tab.right_click(css("#diagram")) }
  tab.pointer_down()
  tab.pointer_up()
}

// A page test has no middle button, so test/middle_button.mjs tries that.
test "only the left button writes on a strip, and a click on one that has its beat just selects it" {
  tab = open_tab("/")
  tab.click("Junction F")
  click_strip_of_a(tab, 4.0, is_right_button: true)
  expect note_at(tab, "A") == "Unknown" and tab.texts(css(".keypad h2")) == ["Junction F"]
  click_strip_of_a(tab, 4.0)
  expect note_at(tab, "A") == "Starts on 1"
  tab.click("Junction F")
  click_strip_of_a(tab, 8.0)
  expect note_at(tab, "A") == "Starts on 1" and tab.texts(css(".keypad h2")) == ["Junction A"]
  tab.click("Undo")
  expect note_at(tab, "A") == "Unknown"
}

test "a strip slides with the pointer, and is written down when it's let go" {
  tab = open_uma()
  fill(tab, "E", 1)
  press(tab, 9.0, 1.0)
  point(tab, 7.0, 1.6)
  expect tab.texts(css(".verdict")) == ["Trying 5 at E. Uma’s trip is still possible."]
  expect note_at(tab, "E") == "Starts on 1"
  tab.pointer_up()
  point(tab, 3.0, 1.0)
  expect note_at(tab, "E") == "Starts on 5"
  expect tab.texts(css(".verdict")) == ["Uma’s trip is still possible."]
}

test "a press on a label, a press between strips and a touch that's cut off write nothing" {
  tab = open_uma()
  for (time, distance) in [(-1.2, 2.0), (5.0, 1.5)] {
    press(tab, time, distance)
    tab.pointer_up()
  }

  expect tab.texts(css(".keypad h2")) == ["Junction B"]
  (x, y) = place(tab, 4.0, 1.0)
  tab.finger_down(css("#diagram"), x, y)
  tab.cancel_touch()
  expect note_at(tab, "B") == "Unknown" and note_at(tab, "E") == "Unknown"
  expect tab.texts(css(".verdict")) == ["Uma’s trip is still possible."]
}

// On a phone, the diagram lies between the map and the keypad.
test "scrolling past the diagram to the keypad leaves the junction selected" {
  tab = open_on_screen(360, 740, is_touch: true)
  pick(tab, "Uma")
  tab.tap("Junction F")
  (x, y) = place(tab, 4.0, 3.0)
  tab.finger_down(css("#diagram"), x, y)
  for up in [10.0, 30.0, 60.0] { tab.finger_move(css("#diagram"), x, y - up) }
  tab.finger_up()
  tab.tap("Start on 4")
  expect note_at(tab, "C") == "Unknown" and note_at(tab, "F") == "Starts on 4"
}

// The browser takes a touch over when it turns out to be a scroll or a pinch.
test "a touch that's cut off leaves the page as it was, wherever it began" {
  is_pinch = each(false, true)
  tab = open_uma()
  fill(tab, "B", 4)
  tab.click("Junction F")
  before = tab.screen()
  for time in [-1.2, 5.0] {
    for distance in [1.0, 1.5, 2.0, 3.0] {
      (x, y) = place(tab, time, distance)
      tab.finger_down(css("#diagram"), x, y)
      if is_pinch {
        (other_x, other_y) = place(tab, 9.0, 4.0 - distance)
        tab.finger_down(css("#diagram"), other_x, other_y, finger: 2)
      }

      tab.cancel_touch()
      expect tab.screen() == before
    }
  }
}

test "a key that selects something else ends a slide, and nothing is written" {
  tab = open_uma()
  press(tab, 4.0, 1.0)
  tab.press("right")
  point(tab, 6.0, 1.0)
  tab.pointer_up()
  expect note_at(tab, "E") == "Unknown" and note_at(tab, "F") == "Unknown"
  expect tab.texts(css(".keypad h2")) == ["Junction B"] and note_at(tab, "B") == "Unknown"
}

test "resting the pointer on a beat tries it in the diagram" {
  tab = open_uma()
  tab.click("Junction E")
  tab.hover("Start on 0")
  expect description(tab) == "Reaches E at 1, B at 4, C at 5." and note_at(tab, "E") == "Unknown"
  tab.hover("Junction A")
  expect description(tab) == "Reaches E at 1, B from 2 to 4, C from 3 to 5."
}

// Rosa rides six blocks from time 7 to 24, and so waits 11 beats. She spends 3 at K and 2 at L, and
// at least one each at N and P.
test "a trip past five lights has its times worked out, drawn and judged" {
  tab = open_tab("/?district=downtown&puzzle=999999")
  expect description(tab)
    == "Reaches N at 8, J from 10 to 12, K from 13 to 15, L from 17 to 19, P from 20 to 22."

  // The earliest ride is halfway from L to P at 19.5.
  (x, y) = Ruler(tab, Axes { first_time: 7.0, last_time: 29.0, blocks: 6.0 }).place(19.5, 4.5)
  expect color_at(tab, "#diagram", x, y) == colors.courier(0)

  // She now waits 3 at N and none at J, which leaves 3 for P.
  fill(tab, "N", 2)
  fill(tab, "J", 1)
  expect description(tab) == "Reaches N at 8, J at 12, K at 13, L at 17, P at 20."
  fill(tab, "L", 0)
  expect tab.texts(css(".verdict")) == ["That doesn’t match Rosa’s complaint about L."]
  fill(tab, "L", 1)
  fill(tab, "K", 4)
  fill(tab, "P", 1)
  expect tab.texts(css(".verdict")) == ["Too early: Rosa would arrive by 23, not at 24."]
  fill(tab, "P", 2)
  expect tab.texts(css(".verdict")) == ["Your timings explain Rosa’s trip."]
}

// Whether anything is written in the row of beats at `time`, on Rosa's trip in Downtown 7.
fn shows_beat(tab: BrowserTab, time: F64) -> Bool {
  ruler = Ruler(tab, Axes { first_time: 8.0, last_time: 30.0, blocks: 6.0 })
  any down in -4..=4 {
    color_at(tab, "#diagram", ruler.x(time), ruler.height - 10.0 + F64(down)) != "#000000"
  }
}

test "on a phone, a long trip's row of beats has just those under the even times" {
  tab = open_tab("/?district=downtown&puzzle=7")
  tab.resize(1366, 768)
  expect [14.0, 15.0, 16.0].map(time => shows_beat(tab, time)) == [true, true, true]
  tab.resize(390, 800)
  expect [14.0, 15.0, 16.0].map(time => shows_beat(tab, time)) == [true, false, true]
}
