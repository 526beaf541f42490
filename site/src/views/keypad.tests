import test_tabs { open_tab }
import ../draw/colors
import ../helpers { cross_out_at_selected, fill, map_color, note_at }

with test_tabs

test "a beat is filled in at the selected junction, and a second press takes it back" {
  tab = open_tab("/")
  fill(tab, "C", 2)
  expect note_at(tab, "C") == "Starts on 2" and note_at(tab, "A") == "Unknown"
  expect map_color(tab, 453.0, 211.0) == colors.amber
  expect map_color(tab, 187.0, 211.0) == colors.night
  tab.click("Start on 2")
  expect note_at(tab, "C") == "Unknown"
}

test "all but one beat can be crossed out, and Clear brings them back" {
  tab = open_tab("/")
  cross_out_at_selected(tab, [0, 1, 3])
  expect note_at(tab, "A") == "Starts on 2, 4 or 5"
  cross_out_at_selected(tab, [2, 5])
  expect note_at(tab, "A") == "Starts on 4" and tab.is_disabled("Cross out 4")
  tab.click("Clear")
  expect note_at(tab, "A") == "Unknown" and tab.is_disabled("Clear")
}
