import test_tabs { open_tab }
import ./helpers { fill, note_at }

with test_tabs

const key = "couriers-red-lights"

// What another tab saves when it fills in 4 at B, in one of the Market's puzzles.
fn saved_elsewhere(number: Int) -> Text {
  `{"folders":[{"id":{"district":"market","number":N},"notes":[{},{"filled":4},{},{},{},{}]}]}`.replace(
    "N",
    "{number}",
  )
}

// A tab that's frozen, or in the back/forward cache, isn't told of another's saves.
test "a mark keeps the notes that were saved while the tab wasn't listening" {
  tab = open_tab("/")
  tab.store(:local, key, saved_elsewhere(1), is_heard: false)
  fill(tab, "A", 1)
  tab.reload()
  expect note_at(tab, "A") == "Starts on 1" and note_at(tab, "B") == "Starts on 4"
}

test "opening a puzzle keeps the notes that were saved while the tab wasn't listening" {
  tab = open_tab("/")
  tab.store(:local, key, saved_elsewhere(2), is_heard: false)
  tab.click("Next number")
  expect note_at(tab, "B") == "Starts on 4"
  tab.reload()
  expect note_at(tab, "B") == "Starts on 4"
}
