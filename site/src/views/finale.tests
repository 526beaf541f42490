import test_tabs { css, open_blank_tab, open_tab, wait }
import ../draw/colors
import ../helpers { color_at, fill, map_color, note_at, show_solution }
import ../ruler { Ruler, rosas_axes }

with test_tabs

test "the right beats start the traffic, which runs until everyone has arrived" {
  tab = open_tab("/")
  tab.set_frame_rate(4)
  for (junction, beat) in [("A", 1), ("B", 4), ("C", 5), ("D", 0), ("E", 3), ("F", 3)] {
    fill(tab, junction, beat)
  }

  expect not tab.is_visible("Pause")
  fill(tab, "F", 4)
  expect tab.is_visible("Pause") and tab.is_visible("6 of 6 explained")
  wait(13s)
  expect tab.texts(css("#clock")) == ["Time 16 · 6 of 6 delivered"]
  tab.click("Run the traffic")
  expect tab.texts(css("#clock")) == ["Time 0 · 0 of 6 delivered"]
  tab.click("Clear")
  expect tab.is_visible("Hint") and not tab.is_visible("Pause")
}

test "at a chosen time, the map has each light and each courier where they should be" {
  tab = open_tab("/")
  show_solution(tab)
  tab.type("Time", "7.5")
  wait(1s)
  expect tab.texts(css("#clock")) == ["Time 7 · 3 of 6 delivered"]

  // On beat 1, D is green for east–west and E is red.
  expect map_color(tab, 145.0, 389.0) == colors.green and map_color(tab, 167.0, 367.0) == colors.red
  expect map_color(tab, 322.0, 389.0) == colors.red

  // Zeke is waiting south of D, and Theo west of E.
  expect map_color(tab, 180.0, 446.0) == colors.courier(5)
  expect map_color(tab, 252.0, 402.0) == colors.courier(1)
}

test "the lights, the diagram and the count of deliveries keep the same time" {
  tab = open_tab("/")
  show_solution(tab)
  tab.type("Time", "3.5")

  // Rosa is waiting at A, two of her three blocks up, since east–west has the green until 4.
  expect map_color(tab, 145.0, 211.0) == colors.green
  (x, y) = Ruler(tab, rosas_axes).place(3.5, 2.0)
  expect color_at(tab, "#diagram", x, y) == colors.ink
  tab.type("Time", "5")
  expect tab.texts(css("#clock")) == ["Time 5 · 2 of 6 delivered"]
}

test "the solution is only shown to someone who's sure" {
  tab = open_tab("/")
  tab.click("Show the solution")
  tab.click("Keep trying")
  expect note_at(tab, "B") == "Unknown"
  show_solution(tab)
  expect note_at(tab, "B") == "Starts on 4"
}

test "the traffic waits to be started if the player prefers less motion" {
  tab = open_blank_tab()
  tab.set_reduced_motion(true)
  tab.visit("/")
  show_solution(tab)
  expect tab.is_visible("Run the traffic")
}

test "a solved puzzle leads on to the next" {
  tab = open_tab("/")
  show_solution(tab)
  tab.click("Next puzzle")
  expect tab.is_visible("No. 2") and tab.is_visible("Hint") and note_at(tab, "A") == "Unknown"
}
