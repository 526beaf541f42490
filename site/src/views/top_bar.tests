import test_tabs { css, open_tab, role }
import ../helpers { chosen, fill, note_at, show_solution, start_over, storage_key }

with test_tabs

test "the arrows and the next puzzle keep the level, and the last Hard puzzle leads to the first" {
  tab = open_tab("/?district=village&puzzle=999998&level=hard")
  tab.click(role(:button, "Next number"))
  expect chosen(tab) == "Old Town, Hard, No. 999999"
  show_solution(tab)
  tab.click("Next puzzle")
  expect tab.address() == "/?district=village&puzzle=1&level=hard"
  for label in ["Next number", "Previous number"] { tab.click(role(:button, label)) }
  expect chosen(tab) == "Old Town, Hard, No. 1"
}

test "the numbers begin at 1 and go round, and leaving a puzzle keeps its notes but ends its Undo" {
  tab = open_tab("/")
  expect tab.is_disabled("Previous number")
  fill(tab, "A", 1)
  for label in ["Next number", "Previous number"] { tab.click(role(:button, label)) }
  expect note_at(tab, "A") == "Starts on 1" and tab.is_disabled("Undo")
  tab.visit("/?district=market&puzzle=999999")
  tab.click(role(:button, "Next number"))
  expect chosen(tab) == "Market, Normal, No. 1" and note_at(tab, "A") == "Starts on 1"
}

test "the levels are beside the districts, or just under them on a phone" {
  tab = open_tab("/?district=downtown&puzzle=999999&level=hard")
  tab.resize(each(320, 360, 768, 1280), 740)
  districts = tab.bounding_box(role(:group, "District"))
  levels = tab.bounding_box(role(:group, "Level"))
  is_beside = levels.y == districts.y and 0.0 < levels.x - districts.x - districts.width < 10.0
  is_under = levels.x == districts.x and 0.0 < levels.y - districts.y - districts.height < 10.0
  expect is_beside or is_under
  expect not tab.overflows_horizontally(css("html"))
}

test "a hint, the solution and starting over are each one step to undo" {
  tab = open_tab("/")
  tab.click("Hint")
  tab.click("Fill in 0")
  show_solution(tab)
  start_over(tab)
  expect note_at(tab, "D") == "Unknown"
  tab.click("Undo")
  expect note_at(tab, "B") == "Starts on 4"
  tab.click("Undo")
  expect note_at(tab, "B") == "Unknown" and note_at(tab, "D") == "Starts on 0"
  tab.click("Hint")
  tab.click("Undo")
  expect note_at(tab, "D") == "Unknown" and tab.is_disabled("Undo") and tab.is_visible("Hint")
  tab.click("Redo")
  tab.reload()
  expect note_at(tab, "D") == "Starts on 0"
}

test "starting over asks first, and only erases the notes on a yes" {
  tab = open_tab("/")
  fill(tab, "A", 1)
  tab.click("Start over")
  expect tab.is_visible("Start over?")
  tab.click("Keep them")
  expect note_at(tab, "A") == "Starts on 1"
  tab.reload()
  expect note_at(tab, "A") == "Starts on 1"
  start_over(tab)
  expect note_at(tab, "A") == "Unknown"
  tab.press("ctrl+z")
  expect note_at(tab, "A") == "Starts on 1"
}

test "declining to start over leaves the hint, Undo and Redo as they were" {
  tab = open_tab("/")
  for key in ["1", "right", "4", "ctrl+z", "h"] { tab.press(key) }
  before = (tab.texts(css("main")), tab.stored(:local, storage_key))
  tab.click("Start over")
  tab.press("3")
  if each(true, false) { tab.click("Keep them") } else { tab.press("escape") }
  expect not tab.is_visible("Start over?") and tab.count(css(".hinting")) == 1
  expect (tab.texts(css("main")), tab.stored(:local, storage_key)) == before
  tab.click("Redo")
  expect note_at(tab, "B") == "Starts on 4"
  tab.press("ctrl+z")
  tab.press("ctrl+z")
  expect note_at(tab, "A") == "Unknown"
}
