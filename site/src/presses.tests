import test_tabs { BoundingBox, BrowserTab, css, role, wait }
import ./helpers { fill, note_at, open_on_screen, storage_key }
import ./ruler { Ruler, rosas_axes }

with test_tabs

// A point in the window.
data Place { x: F64, y: F64 }

fn middle(box: BoundingBox) -> Place {
  Place { x: box.x + box.width / 2.0, y: box.y + box.height / 2.0 }
}

// Presses whatever is there.
fn press_at(tab: BrowserTab, place: Place, is_touch: Bool) {
  top = css(if tab.is_visible(css("dialog")) { "dialog" } else { "html" })
  box = tab.bounding_box(top)
  (x, y) = (place.x - box.x, place.y - box.y)
  if is_touch {
    tab.finger_down(top, x, y)
    tab.finger_up()
  } else {
    tab.point_at(top, x, y)
    tab.pointer_down()
    tab.pointer_up()
  }
}

// There's something to clear, to undo and to redo, and F is selected.
fn open_begun(width: Int, height: Int, is_touch: Bool) -> BrowserTab {
  tab = open_on_screen(width, height, is_touch: is_touch)
  for key in ["1", "down", "right", "right", "4", "2", "ctrl+z"] { tab.press(key) }
  tab
}

// This leaves out a tooltip, which any press puts away.
fn state(tab: BrowserTab) -> (List<Text>, Text?) {
  (tab.texts(css(".page > header, main, dialog")), tab.stored(:local, storage_key))
}

// The second half comes a moment later, and a finger's lands a little to one side.
fn expect_one_press(tab: BrowserTab, place: Place, is_touch: Bool) {
  press_at(tab, place, is_touch)
  wait(if is_touch { 150ms } else { 400ms })
  before = state(tab)
  press_at(tab, Place { x: place.x + (if is_touch { 12.0 } else { 2.0 }), y: place.y }, is_touch)
  expect state(tab) == before
}

// A press outside the help closes it, so that one can be over anything.
test "a double press that closes a dialog does nothing to what's behind it" {
  set_time_limit(3m)
  is_touch = each(false, true)
  tab = open_begun(1920, 1000, is_touch)
  tab.click("How to play")
  help = tab.bounding_box(css("dialog"))
  tab.press("escape")
  (diagram, ruler) = (tab.bounding_box(css("#diagram")), Ruler(tab, rosas_axes))
  strips = [2.0, 1.0].map(distance => Place {
    x: diagram.x + diagram.width - 40.0,
    y: diagram.y + ruler.y(distance),
  })

  places = (tab.bounding_boxes(css("button:enabled")).map(middle) + strips).filter(
    it => it.x < help.x - 15.0 or it.x > help.x + help.width
  )
  expect places.size >= 16
  for place in places {
    tab.press_in("How to play", "enter")
    expect_one_press(tab, place, is_touch)
    expect not tab.is_visible(css("dialog"))
    wait(1s)
  }
}

const answers: List<(Text, Text)> = [
  ("Start over", "Erase my notes"),
  ("Start over", "Keep them"),
  ("Show the solution", "Show it"),
  ("Show the solution", "Keep trying"),
  ("How to play", "Got it"),
]

test "a double press on any dialog's button is one press" {
  set_time_limit(3m)
  is_touch = each(false, true)
  tab = open_begun(820, if is_touch { 1100 } else { 1050 }, is_touch)
  tab.set_frame_rate(4)
  tab.set_reduced_motion(true)
  for (question, answer) in answers {
    tab.click(role(:button, question))
    wait(1s)
    tab.hover(answer)
    expect_one_press(tab, middle(tab.bounding_box(answer)), is_touch)
    expect not tab.is_visible(css("dialog"))
    wait(1s)
    if answer is "Erase my notes" | "Show it" { tab.press("ctrl+z") }
  }
}

test "the second half of a double tap on “Erase my notes” fills nothing in" {
  tab = open_on_screen(820, 1100, is_touch: true)
  fill(tab, "A", 1)
  tab.tap("Start over")
  (button, diagram) = (tab.bounding_box("Erase my notes"), tab.bounding_box(css("#diagram")))
  tab.tap("Erase my notes")
  wait(150ms)
  tab.finger_down(
    css("#diagram"),
    button.x + button.width / 2.0 - diagram.x,
    button.y + button.height / 2.0 - diagram.y,
  )
  tab.finger_up()
  expect tab.count(css(".map [aria-description=Unknown]")) == 6
  tab.tap("Undo")
  expect note_at(tab, "A") == "Starts on 1"
}

// In a window of this height, the notice is over D's strip.
test "a double click on the notice's “Dismiss” is one click" {
  tab = open_begun(390, 1010, false)
  tab.set_storage_full(true)
  tab.press("3")
  expect_one_press(tab, middle(tab.bounding_box("Dismiss")), false)
}

test "a press that comes later, or somewhere else, works as ever after a dialog" {
  set_time_limit(2m)
  is_touch = each(false, true)
  tab = open_begun(1920, 1000, is_touch)
  (zero, one) = (middle(tab.bounding_box("Start on 0")), middle(tab.bounding_box("Start on 1")))
  tab.click("How to play")
  press_at(tab, zero, is_touch)
  expect not tab.is_visible(css("dialog")) and note_at(tab, "F") == "Starts on 4"
  if each(true, false) {
    press_at(tab, one, is_touch)
    expect note_at(tab, "F") == "Starts on 1"
  } else {
    wait(600ms)
    press_at(tab, zero, is_touch)
    expect note_at(tab, "F") == "Starts on 0"

    // With no dialog in it, a double press is still two.
    press_at(tab, zero, is_touch)
    expect note_at(tab, "F") == "Unknown"
  }
}

test "a touch that comes as a finger's scroll ends does nothing, wherever it lands on the diagram" {
  set_time_limit(3m)
  is_slide = each(false, true)
  tab = open_begun(390, 1200, true)
  diagram = css("#diagram")
  ruler = Ruler(tab, rosas_axes)
  before = state(tab)
  for x in [20.0, 200.0] {
    for y in [ruler.y(2.0), ruler.y(1.0)] {
      tab.finger_down(diagram, 200.0, 100.0)
      tab.finger_move(diagram, 200.0, 50.0)
      tab.finger_up()
      wait(50ms)
      tab.finger_down(diagram, x, y)
      expect state(tab) == before
      wait(1s)
      if is_slide { tab.finger_move(diagram, x + 60.0, y) }
      tab.finger_up()
      expect state(tab) == before
    }
  }

  tab.finger_down(diagram, 200.0, ruler.y(1.0))
  tab.finger_up()
  expect note_at(tab, "D") != "Unknown"
}

// At the foot of the page, that happens when the words under the diagram get shorter.
test "a slide is written, though something else scrolls the page under it" {
  tab = open_begun(390, 1200, true)
  diagram = css("#diagram")
  box = tab.bounding_box(diagram)
  ruler = Ruler(tab, rosas_axes)
  tab.finger_down(diagram, 200.0, ruler.y(2.0))
  tab.finger_move(diagram, 200.0 + 2.0 * ruler.beat_width(), ruler.y(2.0))
  tab.scroll_by(diagram, 0.0, 10.0)
  tab.finger_up()
  expect tab.bounding_box(diagram).y < box.y and note_at(tab, "A") == "Starts on 3"
}
