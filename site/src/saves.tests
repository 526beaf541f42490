// What the browser keeps: over a reload, between tabs, with no room, and from older pages.
import test_tabs { BrowserTab, css, open_tab, role, wait }
import ./helpers { chosen, fill, note_at, pick, show_solution, start_over, storage_key }

with test_tabs

test "each puzzle keeps its own notes, and the page reopens where it was left" {
  tab = open_tab("/")
  fill(tab, "F", 2)
  pick(tab, "Zeke")
  tab.click("Old Town")
  expect tab.count(css(".map button")) == 4 and tab.is_disabled("Undo")
  tab.click("Next number")
  fill(tab, "A", 5)
  later = open_tab("/")
  expect later.address() == "/?district=village&puzzle=2" and note_at(later, "A") == "Starts on 5"
  later.click("Market")
  expect note_at(later, "F") == "Starts on 2" and note_at(later, "A") == "Unknown"
}

test "the notes on 150 puzzles are all there after a reload" {
  set_time_limit(3m)
  tab = open_tab("/?district=village&puzzle=1")
  for _ in 1..=150 {
    tab.press("1")
    tab.click(role(:button, "Next number"))
  }

  tab.reload()
  expect tab.is_visible("No. 151") and note_at(tab, "A") == "Unknown"
  for number in [1, 50, 150] {
    tab.visit("/?district=village&puzzle={number}")
    expect note_at(tab, "A") == "Starts on 1"
  }
}

test "Normal and Hard each have their own notes, and only Normal has the opening advice" {
  tab = open_tab("/")
  expect tab.has_text(css("#advice"), "Rosa")
  fill(tab, "A", 1)
  tab.click("Hard")
  expect tab.address() == "/?district=market&puzzle=1&level=hard"
  expect ["A", "B", "C", "D", "E", "F"].all(junction => note_at(tab, junction) == "Unknown")
  expect tab.is_disabled("Undo") and not tab.has_text(css("#advice"), "Rosa")
  fill(tab, "A", 2)
  tab.reload()
  tab.click("Normal")
  expect tab.address() == "/?district=market&puzzle=1" and note_at(tab, "A") == "Starts on 1"
  tab.click("Hard")
  expect note_at(tab, "A") == "Starts on 2"
  start_over(tab)
  expect note_at(tab, "A") == "Unknown"
  tab.click("Normal")
  expect note_at(tab, "A") == "Starts on 1"
}

test "two tabs on one puzzle share their notes, and neither can undo the other's" {
  (left, right) = (open_tab("/"), open_tab("/"))
  fill(left, "A", 1)
  fill(right, "B", 4)
  expect note_at(left, "B") == "Starts on 4" and note_at(right, "A") == "Starts on 1"
  expect left.is_disabled("Undo")
  left.click("Midtown")
  fill(left, "A", 3)
  expect note_at(right, "A") == "Starts on 1" and right.is_enabled("Undo")
}

// Another tab has filled in 4 at B in the Market's first two puzzles, and moved on to the Old Town.
const saved_elsewhere = """
  \{"folders":[
    \{"id":\{"district":"market","number":1},"notes":[\{},\{"filled":4},\{},\{},\{},\{}]},
    \{"id":\{"district":"market","number":2},"notes":[\{},\{"filled":4},\{},\{},\{},\{}]},
    \{"id":\{"district":"village","number":2},"notes":[\{},\{},\{},\{}]}
  ]}
  """

// A tab that's frozen, or in the back/forward cache, isn't told of another's saves.
test "a change keeps the notes that were saved while the tab wasn't listening" {
  tab = open_tab("/")
  tab.store(:local, storage_key, saved_elsewhere, is_heard: false)
  fill(tab, "A", 1)
  tab.reload()
  expect note_at(tab, "A") == "Starts on 1" and note_at(tab, "B") == "Starts on 4"
}

test "opening a puzzle keeps the notes that were saved while the tab wasn't listening" {
  tab = open_tab("/")
  tab.store(:local, storage_key, saved_elsewhere, is_heard: false)
  tab.click("Next number")
  expect note_at(tab, "B") == "Starts on 4"
  tab.reload()
  expect note_at(tab, "B") == "Starts on 4"
}

type Move = press(Text) | click(Text) | give_up | start_over

fn make(tab: BrowserTab, move: Move) {
  match move {
    :press(pressed) => tab.press(pressed)
    :click(label) => tab.click(label)
    :give_up => show_solution(tab)
    :start_over => start_over(tab)
  }
}

const moves_that_save: List<Move> = [
  :press("1"),
  :press("backspace"),
  :press("h"),
  :press("ctrl+z"),
  :press("ctrl+shift+z"),
  :click("Cross out 3"),
  :start_over,
  :click("Next number"),
  :click("Old Town"),
  :click("Hard"),
  :give_up,
]

// The tab has something to undo, something to redo and a hint to follow when the other tab saves.
fn outcome(move: Move, is_heard: Bool) -> (Text?, Text, List<Text?>) {
  tab = open_tab("/", browser: "{is_heard}")
  for pressed in ["1", "right", "2", "ctrl+z", "h"] { tab.press(pressed) }
  tab.store(:local, storage_key, saved_elsewhere, is_heard: is_heard)
  make(tab, move)
  (tab.stored(:local, storage_key), tab.address(), ["A", "B", "D"].map(it => note_at(tab, it)))
}

test "whatever the player does next, a tab that missed a save ends up like one that heard it" {
  set_time_limit(2m)
  move = each(moves_that_save)
  expect outcome(move, false) == outcome(move, true)
}

const notice = "Your changes couldn't be saved on this device."

test "saving recovers once there's room, though another tab has saved meanwhile" {
  tab = open_tab("/")
  tab.set_storage_full(true)
  fill(tab, "A", 1)
  expect tab.is_visible(notice)
  tab.set_storage_full(false)
  other = open_tab("/?district=village&puzzle=1")
  fill(other, "A", 2)
  fill(tab, "B", 4)
  expect not tab.is_visible(notice)
  tab.reload()
  other.reload()
  expect note_at(tab, "A") == "Starts on 1" and note_at(tab, "B") == "Starts on 4"
  expect note_at(other, "A") == "Starts on 2"
}

test "a spell with no room at both levels has one notice, and one change then saves both" {
  tab = open_tab("/")
  tab.set_storage_full(true)
  fill(tab, "A", 1)
  tab.click("Hard")
  fill(tab, "A", 2)
  expect tab.screen().split_text(notice).list().size == 2
  tab.set_storage_full(false)
  other = open_tab("/?district=market&puzzle=1&level=hard")
  fill(other, "C", 5)
  other.close()
  fill(tab, "B", 4)
  expect not tab.is_visible(notice)
  tab.visit("/")
  expect ["A", "B", "C"].map(it => note_at(tab, it) else "")
    == ["Starts on 2", "Starts on 4", "Starts on 5"]
  tab.click("Normal")
  expect note_at(tab, "A") == "Starts on 1" and note_at(tab, "C") == "Unknown"
}

test "tabs share their notes on a Hard puzzle, and not with a tab on the Normal one" {
  hard = "/?district=market&puzzle=1&level=hard"
  (normal, left, right) = (open_tab("/"), open_tab(hard), open_tab(hard))
  fill(left, "A", 1)
  fill(normal, "A", 3)
  fill(right, "B", 4)
  expect note_at(left, "B") == "Starts on 4" and note_at(right, "A") == "Starts on 1"
  expect note_at(normal, "A") == "Starts on 3" and note_at(normal, "B") == "Unknown"
  expect normal.is_enabled("Undo")
}

// Such a tab only knows the one key, and writes over all of it.
test "a tab from before there were levels can neither see Hard's notes nor erase them" {
  tab = open_tab("/")
  fill(tab, "A", 1)
  before = tab.stored(:local, storage_key) else panic("a change is saved")
  tab.click("Hard")
  fill(tab, "A", 2)
  expect tab.stored(:local, storage_key) == before and not before.contains("level")
  tab.store(:local, storage_key, saved_elsewhere)
  tab.reload()
  expect note_at(tab, "A") == "Starts on 2" and note_at(tab, "B") == "Unknown"
}

const puzzles: List<Text> = [
  "/?district=market&puzzle=1",
  "/?district=market&puzzle=2",
  "/?district=village&puzzle=1",
]

// A tab plays with no room, another saves, and the first goes on to make one more change.
data Outage { before: List<Move>, after: List<Move> = [] }

const outages: List<Outage> = [
  Outage { before: [:press("1")] },
  Outage { before: [:click("Next number")] },
  Outage { before: [:press("1"), :click("Next number"), :press("2")] },
  Outage { before: [:press("1")], after: [:click("Old Town")] },
  Outage {
    before: [:press("backspace"), :click("Next number")],
    after: [:click("Previous number")],
  },
]

// What A, B and C say on each puzzle when it's next loaded.
fn notes_after(outage: Outage, elsewhere: Str, is_full: Bool) -> List<Text?> {
  tab = open_tab("/", browser: "{is_full}")
  tab.press("0")
  tab.set_storage_full(is_full)
  for move in outage.before { make(tab, move) }
  expect tab.is_visible(notice) == is_full
  tab.set_storage_full(false)
  other = open_tab(elsewhere, browser: "{is_full}")
  fill(other, "C", 5)
  other.close()
  for move in outage.after { make(tab, move) }
  fill(tab, "B", 4)
  expect not tab.is_visible(notice)
  var found = List<Text?>()
  for address in puzzles {
    tab.visit(address)
    for junction in ["A", "B", "C"] { found.push(note_at(tab, junction)) }
  }

  found
}

test "once there's room, one change leaves all the notes as if there had always been room" {
  set_time_limit(3m)
  (outage, elsewhere) = (each(outages), each(puzzles))
  expect notes_after(outage, elsewhere, true) == notes_after(outage, elsewhere, false)
}

test "a tab that can't save still shows its own notes, and what another tab adds to them" {
  tab = open_tab("/")
  tab.set_storage_full(true)
  fill(tab, "A", 1)
  tab.store(:local, storage_key, saved_elsewhere)
  expect note_at(tab, "A") == "Starts on 1" and note_at(tab, "B") == "Starts on 4"
  tab.click("Old Town")
  tab.click("Market")
  expect note_at(tab, "A") == "Starts on 1" and tab.is_visible(notice)
  expect tab.stored(:local, storage_key) == saved_elsewhere
}

test "a dismissed notice stays away for that spell with no room, and comes back for the next" {
  tab = open_tab("/")
  tab.set_storage_full(true)
  fill(tab, "A", 1)
  tab.click("Dismiss")
  wait(1s)
  fill(tab, "B", 4)
  expect not tab.is_visible(notice)
  tab.set_storage_full(false)
  fill(tab, "C", 5)
  tab.set_storage_full(true)
  fill(tab, "D", 0)
  expect tab.is_visible(notice)
  tab.reload()
  expect top_row(tab) == ["Starts on 1", "Starts on 4", "Starts on 5"]
  expect note_at(tab, "D") == "Unknown"
}

fn top_row(tab: BrowserTab) -> List<Text> { ["A", "B", "C"].map(it => note_at(tab, it) else "") }

fn expect_everywhere(tabs: [BrowserTab], expected: List<Text>) {
  for tab in tabs { expect top_row(tab) == expected }
  tabs[0].reload()
  expect top_row(tabs[0]) == expected
}

fn set_all_full(tabs: [BrowserTab], is_full: Bool) {
  for tab in tabs { tab.set_storage_full(is_full) }
}

test "when two tabs have no room, the later note wins, whichever tab saves first" {
  set_time_limit(2m)
  (first, second) = (open_tab("/"), open_tab("/"))
  set_all_full([first, second], true)
  fill(second, "A", 2)
  wait(1s)
  fill(first, "A", 1)
  set_all_full([first, second], false)
  (early, late) = each((second, first), (first, second))
  fill(early, "B", 4)
  fill(late, "C", 5)
  expect_everywhere([first, second], ["Starts on 1", "Starts on 4", "Starts on 5"])
}

test "an unsaved note doesn't come back after another tab has replaced it and erased the puzzle" {
  first = open_tab("/")
  first.set_storage_full(true)
  fill(first, "A", 1)
  first.set_storage_full(false)
  second = open_tab("/?district=market&puzzle=1")
  fill(second, "A", 2)
  expect note_at(first, "A") == "Starts on 2"
  start_over(second)
  expect note_at(first, "A") == "Unknown" and note_at(second, "A") == "Unknown"
  fill(first, "B", 4)
  expect_everywhere([first, second], ["Unknown", "Starts on 4", "Unknown"])
}

test "showing the solution counts at every junction, even one that it leaves as it was" {
  set_time_limit(2m)
  (first, second) = (open_tab("/"), open_tab("/"))
  first.set_reduced_motion(true)
  second.set_reduced_motion(true)
  fill(first, "A", 1)
  set_all_full([first, second], true)
  wait(1s)
  fill(second, "A", 2)
  wait(1s)
  show_solution(first)
  wait(1s)
  set_all_full([first, second], false)
  fill(second, "F", 2)
  wait(1s)
  for label in ["Next number", "Previous number"] { first.click(role(:button, label)) }
  expect_everywhere([first, second], ["Starts on 1", "Starts on 4", "Starts on 5"])
  for tab in [first, second] {
    expect ["D", "E", "F"].map(it => note_at(tab, it) else "")
      == ["Starts on 0", "Starts on 3", "Starts on 2"]
  }
}

// Each leaves A blank, as it was saved, so the notes alone don't show that anything was done.
const blanking_moves: List<List<Move>> = [
  [:press("backspace")],
  [:press("2"), :press("ctrl+z")],
  [:click("Junction B"), :press("2"), :start_over],
  [:press("2"), :start_over, :click("Next number"), :click("Next number")],
]

test "any way of blanking a junction beats an earlier note there, and loses to a later one" {
  set_time_limit(3m)
  (moves, is_blanked_last) = (each(blanking_moves), each(true, false))
  (writer, blanker) = (open_tab("/"), open_tab("/"))
  set_all_full([writer, blanker], true)
  if is_blanked_last { writer.press("1") }
  wait(1s)
  for move in moves { make(blanker, move) }
  wait(1s)
  if not is_blanked_last { writer.press("1") }
  set_all_full([writer, blanker], false)
  fill(blanker, "D", 0)
  fill(writer, "C", 5)
  writer.reload()
  expect top_row(writer)
    == [if is_blanked_last { "Unknown" } else { "Starts on 1" }, "Unknown", "Starts on 5"]
}

test "damaged notes are kept under another key, and not written over, even after a failed save" {
  tab = open_tab("/")
  tab.store(:local, storage_key, "nonsense")
  tab.reload()
  tab.set_storage_full(each(false, true))
  fill(tab, "A", 1)
  tab.set_storage_full(false)
  fill(tab, "B", 4)
  tab.reload()
  expect note_at(tab, "A") == "Starts on 1"
    and tab.stored(:local, "{storage_key}.unread") == "nonsense"
}

test "a save that's damaged while this tab has no room is kept too" {
  tab = open_tab("/")
  tab.set_storage_full(true)
  fill(tab, "A", 1)
  tab.set_storage_full(false)
  tab.store(:local, storage_key, "nonsense", is_heard: each(true, false))
  fill(tab, "B", 4)
  tab.reload()
  expect note_at(tab, "A") == "Starts on 1"
    and tab.stored(:local, "{storage_key}.unread") == "nonsense"
}

test "a damaged save blanks just its own level, with no message" {
  tab = open_tab("/")
  fill(tab, "A", 1)
  tab.click("Hard")
  fill(tab, "A", 2)
  tab.store(:local, "{storage_key}-hard", "nonsense")
  tab.reload()
  expect chosen(tab) == "Market, Hard, No. 1" and not tab.is_visible(role(:alert))
  expect tab.count(css(".map [aria-description=Unknown]")) == 6
  tab.click("Normal")
  expect note_at(tab, "A") == "Starts on 1"
  expect tab.stored(:local, "{storage_key}-hard.unread") == "nonsense"
}

test "play goes on when the storage is damaged or full" {
  tab = open_tab("/")
  tab.store(:local, storage_key, "nonsense")
  tab.reload()
  tab.set_storage_full(true)
  fill(tab, "A", 1)
  fill(tab, "B", 4)
  expect note_at(tab, "A") == "Starts on 1" and note_at(tab, "B") == "Starts on 4"
}

// This is just as the page wrote it before there were levels.
const saved_before_levels =
  `{"folders":[{"id":{"district":"market","number":1},"notes":[{"filled":1,"crossed_out":[]}`
    + `,{"crossed_out":[]}`.repeat(5)
    + `]},{"id":{"district":"downtown","number":7},"notes":[{"crossed_out":[]},{"filled":3,"crossed_out":[]}`
    + `,{"crossed_out":[]}`.repeat(14)
    + `]}]}`

test "notes from before there were levels are Normal's, and so is a link with an unknown level" {
  tab = open_tab("/")
  tab.store(:local, storage_key, saved_before_levels)
  tab.visit("/?district=downtown&puzzle=7&level=fiendish")
  expect tab.address() == "/?district=downtown&puzzle=7" and tab.count(css(".report")) == 15
  expect chosen(tab) == "Downtown, Normal, No. 7" and note_at(tab, "B") == "Starts on 3"
  tab.visit("/?district=downtown&puzzle=7&level=hard")
  expect tab.count(css(".map [aria-description=Unknown]")) == 16
  fill(tab, "B", 5)
  tab.visit("/?district=market&puzzle=1")
  expect note_at(tab, "A") == "Starts on 1"
}

// No. 2 has a time for each junction, No. 3 has one for them all, and No. 4 was erased.
const saved_with_times = `{"folders":[{"id":{"district":"village","number":2},"notes":[{"filled":2},{},{"crossed_out":[0,5]},{}],"times":[1700000000000,null,1700000001000,null]},`
  + `{"id":{"district":"village","number":3},"notes":[{"filled":1},{"filled":1},{},{}],"times":[1700000002000]},`
  + `{"id":{"district":"village","number":4},"notes":[],"times":[1700000003000]}]}`

const saved_again =
  `{"folders":[{"id":{"district":"village","number":4},"notes":[],"times":[1700000003000]},`
    + `{"id":{"district":"village","number":3},"notes":[{"filled":1,"crossed_out":[]},{"filled":1,"crossed_out":[]},{"crossed_out":[]},{"crossed_out":[]}],"times":[1700000002000]},`
    + `{"id":{"district":"village","number":2},"notes":[{"filled":2,"crossed_out":[]},{"crossed_out":[]},{"crossed_out":[0,5]},{"crossed_out":[]}],"times":[1700000000000,null,1700000001000,null]}]}`

test "each way of saving the times is read, and saved again as it was" {
  tab = open_tab("/")
  tab.store(:local, storage_key, saved_with_times)
  tab.visit("/")
  expect chosen(tab) == "Old Town, Normal, No. 4"
  expect tab.count(css(".map [aria-description=Unknown]")) == 4
  tab.click(role(:button, "Previous number"))
  expect top_row(tab) == ["Starts on 1", "Starts on 1", "Unknown"]
  tab.click(role(:button, "Previous number"))
  expect top_row(tab) == ["Starts on 2", "Unknown", "Starts on 1, 2, 3 or 4"]
  expect tab.stored(:local, storage_key) == saved_again
}
