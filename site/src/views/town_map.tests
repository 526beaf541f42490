import test_tabs { BrowserTab, css, open_tab }
import ../helpers { note_at }
import ../ruler { Ruler, rosas_axes }

with test_tabs

fn has_focus_in_map(tab: BrowserTab) -> Bool { tab.count(css(".map :focus")) > 0 }

test "the map is one stop for Tab, at the selected junction, from either side" {
  tab = open_tab("/")
  tab.click("Junction A")
  for key in ["right", "right"] { tab.press(key) }
  for (away, back) in [("tab", "shift+tab"), ("shift+tab", "tab")] {
    tab.press(away)
    expect not has_focus_in_map(tab) and tab.texts(css(".keypad h2")) == ["Junction C"]
    tab.press(back)
    expect tab.is_focused(css("#junction-2"))
  }

  tab.press("5")
  expect note_at(tab, "C") == "Starts on 5"
  for junction in ["A", "B", "D", "E", "F"] { expect note_at(tab, junction) == "Unknown" }
}

test "a hint takes the focus with it, if that's in the map" {
  tab = open_tab("/")
  tab.click("Junction A")
  tab.press("h")
  expect tab.is_focused(css("#junction-3"))
  tab.press("0")
  expect note_at(tab, "D") == "Starts on 0" and note_at(tab, "A") == "Unknown"
}

test "focus that's elsewhere stays there, until an arrow brings it to the map" {
  tab = open_tab("/")
  tab.press("h")
  expect not has_focus_in_map(tab)
  tab.press_in("Start on 2", "h")
  tab.press("h")
  expect tab.is_focused("Start on 2") and tab.texts(css(".keypad h2")) != ["Junction D"]
  tab.press("right")
  expect has_focus_in_map(tab)
}

test "a junction that gets the focus without a click is selected" {
  tab = open_tab("/")
  if each(true, false) {
    tab.focus("Junction E")
  } else {
    tab.hover("Junction E")
    tab.pointer_down()
    tab.point_at(css("h1"), 5.0, 5.0)
    tab.pointer_up()
  }

  tab.press("3")
  expect note_at(tab, "E") == "Starts on 3" and tab.is_focused(css("#junction-4"))
}

// Some browsers and screen readers press a button without moving the focus to it.
test "the focus stays on the selected junction when the puzzle changes under it" {
  tab = open_tab("/")
  tab.click("Junction F")
  tab.fire_event(each("Next number", "Old Town", "Downtown"), "click")
  expect tab.is_focused(css("#junction-0"))
}

test "sliding a strip with a finger takes the focus along, and doesn't scroll back to the map" {
  tab = open_tab("/")
  tab.resize(360, 500)
  tab.tap("Junction F")
  tab.scroll_by(css(".map"), 0.0, 600.0)
  box = tab.bounding_box(css("#diagram"))

  // Otherwise the test's own finger would scroll the diagram into view.
  expect box.y >= 0.0 and box.y + box.height <= 500.0
  row = Ruler(tab, rosas_axes).y(2.0)
  tab.finger_down(css("#diagram"), 100.0, row)
  tab.finger_move(css("#diagram"), 180.0, row)
  tab.finger_up()
  expect tab.is_focused(css("#junction-0")) and tab.bounding_box(css("#diagram")).y == box.y
}

type Key = tab | back_tab | east | west | north | south | hint | fill
type Junction = Int where 0 <= it < 6
type Step = press(Key) | click(Junction) | focus(Junction)
type Steps = List<Step> where it.size <= 12

table name_of(key: Key) -> Str {
  :tab      => "tab"
  :back_tab => "shift+tab"
  :east     => "right"
  :west     => "left"
  :north    => "up"
  :south    => "down"
  :hint     => "h"
  :fill     => "3"
}

test "whatever is pressed, a junction that has the focus is the selected one" (steps: Steps) {
  set_time_limit(3m)
  tab = open_tab("/")
  tab.click("Junction E")
  for step in steps {
    match step {
      :press(key) => tab.press(name_of(key))
      :click(at) => tab.click(css("#junction-{at}"))
      :focus(at) => tab.focus(css("#junction-{at}"))
    }

    expect tab.count(css(".map :focus:not([aria-pressed=true])")) == 0
    expect tab.count(css(".map button:not([tabindex='-1'])")) == 1
  }
}
