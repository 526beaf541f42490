import test_tabs { open_tab }
import ./helpers { fill, note_at }

with test_tabs

const key = "couriers-red-lights"

// Another tab has filled in 4 at B in the Market's first two puzzles, and moved on to the Old Town.
const saved_elsewhere = """
  \{"folders":[
    \{"id":\{"district":"market","number":1},"notes":[\{},\{"filled":4},\{},\{},\{},\{}]},
    \{"id":\{"district":"market","number":2},"notes":[\{},\{"filled":4},\{},\{},\{},\{}]},
    \{"id":\{"district":"village","number":2},"notes":[\{},\{},\{},\{}]}
  ]}
  """

// A tab that's frozen, or in the back/forward cache, isn't told of another's saves.
test "a mark keeps the notes that were saved while the tab wasn't listening" {
  tab = open_tab("/")
  tab.store(:local, key, saved_elsewhere, is_heard: false)
  fill(tab, "A", 1)
  tab.reload()
  expect note_at(tab, "A") == "Starts on 1" and note_at(tab, "B") == "Starts on 4"
}

test "opening a puzzle keeps the notes that were saved while the tab wasn't listening" {
  tab = open_tab("/")
  tab.store(:local, key, saved_elsewhere, is_heard: false)
  tab.click("Next number")
  expect note_at(tab, "B") == "Starts on 4"
  tab.reload()
  expect note_at(tab, "B") == "Starts on 4"
}

type Move = press(Text) | click(Text) | give_up

const moves_that_save: List<Move> = [
  :press("1"),
  :press("backspace"),
  :press("h"),
  :press("ctrl+z"),
  :press("ctrl+shift+z"),
  :click("Cross out 3"),
  :click("Start over"),
  :click("Next number"),
  :click("Old Town"),
  :give_up,
]

// The tab has something to undo, something to redo and a hint to follow when the other tab saves.
fn outcome(move: Move, is_heard: Bool) -> (Text?, Text, List<Text?>) {
  tab = open_tab("/", browser: "{is_heard}")
  for pressed in ["1", "right", "2", "ctrl+z", "h"] { tab.press(pressed) }
  tab.store(:local, key, saved_elsewhere, is_heard: is_heard)
  match move {
    :press(pressed) => tab.press(pressed)
    :click(label) => tab.click(label)
    :give_up => helpers.show_solution(tab)
  }

  (tab.stored(:local, key), tab.address(), ["A", "B", "D"].map(it => note_at(tab, it)))
}

test "whatever the player does next, a tab that missed a save ends up like one that heard it" {
  set_time_limit(2m)
  move = each(moves_that_save)
  expect outcome(move, false) == outcome(move, true)
}

const notice = "Your changes couldn't be saved on this device."

test "saving recovers once there's room, though another tab has saved meanwhile" {
  tab = open_tab("/")
  tab.set_storage_full(true)
  fill(tab, "A", 1)
  expect tab.is_visible(notice)
  tab.set_storage_full(false)
  other = open_tab("/?district=village&puzzle=1")
  fill(other, "A", 2)
  fill(tab, "B", 4)
  expect not tab.is_visible(notice)
  tab.reload()
  other.reload()
  expect note_at(tab, "A") == "Starts on 1" and note_at(tab, "B") == "Starts on 4"
  expect note_at(other, "A") == "Starts on 2"
}
