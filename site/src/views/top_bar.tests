import random
import test_tabs { BrowserTab, css, open_tab, role }
import ../helpers { fill, storage_key, note_at, pick, show_solution, start_over }
import ../rules/level { Level }
import ../rules/shelf { PuzzleId, first_puzzle }
import ../rules/town { District }

with test_tabs

test "each puzzle keeps its own notes, and the page reopens where it was left" {
  tab = open_tab("/")
  fill(tab, "F", 2)
  pick(tab, "Zeke")
  tab.click("Old Town")
  expect tab.count(css(".map button")) == 4 and tab.is_disabled("Undo")
  tab.click("Next number")
  fill(tab, "A", 5)
  later = open_tab("/")
  expect later.address() == "/?district=village&puzzle=2" and note_at(later, "A") == "Starts on 5"
  later.click("Market")
  expect note_at(later, "F") == "Starts on 2" and note_at(later, "A") == "Unknown"
}

test "the notes on 150 puzzles are all there after a reload" {
  set_time_limit(3m)
  tab = open_tab("/?district=village&puzzle=1")
  for _ in 1..=150 {
    tab.press("1")
    tab.click(role(:button, "Next number"))
  }

  tab.reload()
  expect tab.is_visible("No. 151") and note_at(tab, "A") == "Unknown"
  for number in [1, 50, 150] {
    tab.visit("/?district=village&puzzle={number}")
    expect note_at(tab, "A") == "Starts on 1"
  }
}

test "a link opens its puzzle, and a broken one opens the last puzzle" {
  tab = open_tab("/?district=downtown&puzzle=77")
  expect tab.count(css(".map button")) == 16 and tab.is_visible("No. 77")
  tab.visit("/?district=moon&puzzle=-3")
  expect tab.address() == "/?district=downtown&puzzle=77"
  expect open_tab("/?district=moon&puzzle=-3", browser: "new").address()
    == "/?district=market&puzzle=1"
}

test "a puzzle from a link is remembered, at either level, with notes on it or not" {
  set_time_limit(2m)
  (downtown, midtown) = ("/?district=downtown&puzzle=77", "/?district=midtown&puzzle=5&level=hard")
  open_tab(downtown).close()
  for address in ["/", "/?district=moon&puzzle=-3"] {
    expect open_tab(address).address() == downtown
  }

  open_tab(midtown).close()
  tab = open_tab("/")
  expect tab.address() == midtown
  for label in ["Normal", "Downtown"] { tab.click(label) }
  expect tab.address() == downtown
  fill(tab, "A", 1)
  tab.click("Market")
  tab.visit(downtown)
  tab.close()
  later = open_tab("/")
  expect later.address() == downtown and note_at(later, "A") == "Starts on 1"
}

test "a friend's puzzle is still there after a look at another district" {
  tab = open_tab("/?district=downtown&puzzle=77")
  tab.click("Market")
  tab.click("Downtown")
  expect tab.address() == "/?district=downtown&puzzle=77"
}

test "a district's button goes back to the puzzle that was left there, however that was reached" {
  is_by_link = each(true, false)
  is_written_on = each(false, true)
  has_earlier_notes = each(false, true)
  tab = open_tab("/?district=village&puzzle=4")
  if has_earlier_notes { tab.press("1") }
  if is_by_link { tab.visit("/?district=village&puzzle=5") } else { tab.click("Next number") }
  if is_written_on { tab.press("2") }
  tab.click("Market")
  tab.click("Old Town")
  expect tab.address() == "/?district=village&puzzle=5"
  tab.click("Previous number")
  expect note_at(tab, "A") == if has_earlier_notes { "Starts on 1" } else { "Unknown" }
}

test "Normal and Hard each have their own notes, and only Normal has the opening advice" {
  tab = open_tab("/")
  expect tab.has_text(css("#advice"), "Rosa")
  fill(tab, "A", 1)
  tab.click("Hard")
  expect tab.address() == "/?district=market&puzzle=1&level=hard"
  expect ["A", "B", "C", "D", "E", "F"].all(junction => note_at(tab, junction) == "Unknown")
  expect tab.is_disabled("Undo") and not tab.has_text(css("#advice"), "Rosa")
  fill(tab, "A", 2)
  tab.reload()
  tab.click("Normal")
  expect tab.address() == "/?district=market&puzzle=1" and note_at(tab, "A") == "Starts on 1"
  tab.click("Hard")
  expect note_at(tab, "A") == "Starts on 2"
  start_over(tab)
  expect note_at(tab, "A") == "Unknown"
  tab.click("Normal")
  expect note_at(tab, "A") == "Starts on 1"
}

fn chosen(tab: BrowserTab) -> Text {
  tab.texts(css(".segmented [aria-pressed=true], #number")).join(", ")
}

test "a level or a district goes to the puzzle that was last open at both" {
  tab = open_tab("/?district=midtown&puzzle=5&level=hard")
  for (button, expected) in [
    ("Normal", "Midtown, Normal, No. 1"),
    ("Next number", "Midtown, Normal, No. 2"),
    ("Hard", "Midtown, Hard, No. 5"),
    ("Downtown", "Downtown, Hard, No. 1"),
    ("Midtown", "Midtown, Hard, No. 5"),
    ("Normal", "Midtown, Normal, No. 2"),
    ("Hard", "Midtown, Hard, No. 5"),
  ] {
    tab.click(role(:button, button))
    expect chosen(tab) == expected
  }

  tab.visit(each("/", "/?level=normal", "/?district=moon&puzzle=3"))
  expect chosen(tab) == "Midtown, Hard, No. 5"
  expect tab.address() == "/?district=midtown&puzzle=5&level=hard"
  tab.click("Normal")
  tab.visit("/?level=hard")
  expect tab.address() == "/?district=midtown&puzzle=2"
}

fn link_to(id: PuzzleId) -> Text {
  "/?district={id.district.name}&puzzle={id.number}{if id.level == :hard { "&level=hard" } else { "" }}"
}

type Way = link | link_in_new_tab | district_button | level_button | next_number | mark

test "however each puzzle is reached, the last one is remembered, and the last of each series" {
  set_time_limit(3m)
  var rng = random.new(each(1, 2)), ways = Way.all.flat_map(way => List.filled(3, way))
  rng.shuffle(edit ways)
  var tab = open_tab("/"), last = first_puzzle, numbers = Map<(District, Level), Int>()
  for way in ways {
    (district, level) = (District.all[rng.below(2)], Level.all[rng.below(2)])
    match way {
      :link | :link_in_new_tab => {
        last = PuzzleId { district, level, number: 1 + rng.below(3) }
        if way == :link { tab.visit(link_to(last)) } else { tab = open_tab(link_to(last)) }
      }
      :district_button => {
        tab.click(role(:button, district.label))
        last = PuzzleId { ..last, district, number: numbers.get((district, last.level)) else 1 }
      }
      :level_button => {
        tab.click(role(:button, level.label))
        last = PuzzleId { ..last, level, number: numbers.get((last.district, level)) else 1 }
      }
      :next_number => {
        tab.click(role(:button, "Next number"))
        last = PuzzleId { ..last, number: last.number + 1 }
      }
      :mark => tab.press("1")
    }

    numbers[(last.district, last.level)] = last.number
    bare = open_tab("/")
    expect tab.address() == link_to(last) and bare.address() == link_to(last)
    bare.close()
  }
}

// This is just as the page wrote it before there were levels.
const saved_before_levels =
  `{"folders":[{"id":{"district":"market","number":1},"notes":[{"filled":1,"crossed_out":[]}`
    + `,{"crossed_out":[]}`.repeat(5)
    + `]},{"id":{"district":"downtown","number":7},"notes":[{"crossed_out":[]},{"filled":3,"crossed_out":[]}`
    + `,{"crossed_out":[]}`.repeat(14)
    + `]}]}`

test "notes from before there were levels are Normal's, and so is a link with an unknown level" {
  tab = open_tab("/")
  tab.store(:local, storage_key, saved_before_levels)
  tab.visit("/?district=downtown&puzzle=7&level=fiendish")
  expect tab.address() == "/?district=downtown&puzzle=7" and tab.count(css(".report")) == 15
  expect chosen(tab) == "Downtown, Normal, No. 7" and note_at(tab, "B") == "Starts on 3"
  tab.visit("/?district=downtown&puzzle=7&level=hard")
  expect tab.count(css(".map [aria-description=Unknown]")) == 16
  fill(tab, "B", 5)
  tab.visit("/?district=market&puzzle=1")
  expect note_at(tab, "A") == "Starts on 1"
}

test "the arrows and the next puzzle keep the level, and the last Hard puzzle leads to the first" {
  tab = open_tab("/?district=village&puzzle=999998&level=hard")
  tab.click(role(:button, "Next number"))
  expect chosen(tab) == "Old Town, Hard, No. 999999"
  show_solution(tab)
  tab.click("Next puzzle")
  expect tab.address() == "/?district=village&puzzle=1&level=hard"
  for label in ["Next number", "Previous number"] { tab.click(role(:button, label)) }
  expect chosen(tab) == "Old Town, Hard, No. 1"
}

test "the levels are beside the districts, or just under them on a phone" {
  tab = open_tab("/?district=downtown&puzzle=999999&level=hard")
  tab.resize(each(320, 360, 768, 1280), 740)
  districts = tab.bounding_box(role(:group, "District"))
  levels = tab.bounding_box(role(:group, "Level"))
  is_beside = levels.y == districts.y and 0.0 < levels.x - districts.x - districts.width < 10.0
  is_under = levels.x == districts.x and 0.0 < levels.y - districts.y - districts.height < 10.0
  expect is_beside or is_under
  expect not tab.overflows_horizontally(css("html"))
}

test "the help explains Hard, and shows the mark of a report that has more to tell" {
  tab = open_tab("/")
  tab.click("How to play")
  expect tab.has_text(css(".help"), "On Hard, no report gives a light away")
  expect tab.has_text(css(".help strong:has(svg)"), "Has more to tell")
}

test "the help explains setting a report aside, and lists its key" {
  tab = open_tab("/")
  tab.click("How to play")
  expect tab.has_text(css(".help"), "Set aside or the key s shrinks it to a name")
  tab.click(css("summary"))
  row = tab.texts(css(".help dt")).find("Set the report aside, or bring it back")
  expect row.map(at => tab.texts(css(".help dd"))[at]) == "S"
}

test "a hint, the solution and starting over are each one step to undo" {
  tab = open_tab("/")
  tab.click("Hint")
  tab.click("Fill in 0")
  show_solution(tab)
  start_over(tab)
  expect note_at(tab, "D") == "Unknown"
  tab.click("Undo")
  expect note_at(tab, "B") == "Starts on 4"
  tab.click("Undo")
  expect note_at(tab, "B") == "Unknown" and note_at(tab, "D") == "Starts on 0"
  tab.click("Hint")
  tab.click("Undo")
  expect note_at(tab, "D") == "Unknown" and tab.is_disabled("Undo") and tab.is_visible("Hint")
  tab.click("Redo")
  tab.reload()
  expect note_at(tab, "D") == "Starts on 0"
}

test "starting over asks first, and only erases the notes on a yes" {
  tab = open_tab("/")
  fill(tab, "A", 1)
  tab.click("Start over")
  expect tab.is_visible("Start over?")
  tab.click("Keep them")
  expect note_at(tab, "A") == "Starts on 1"
  tab.reload()
  expect note_at(tab, "A") == "Starts on 1"
  start_over(tab)
  expect note_at(tab, "A") == "Unknown"
  tab.press("ctrl+z")
  expect note_at(tab, "A") == "Starts on 1"
}

test "declining to start over leaves the hint, Undo and Redo as they were" {
  tab = open_tab("/")
  for key in ["1", "right", "4", "ctrl+z", "h"] { tab.press(key) }
  before = (tab.texts(css("main")), tab.stored(:local, storage_key))
  tab.click("Start over")
  tab.press("3")
  if each(true, false) { tab.click("Keep them") } else { tab.press("escape") }
  expect not tab.is_visible("Start over?") and tab.count(css(".hinting")) == 1
  expect (tab.texts(css("main")), tab.stored(:local, storage_key)) == before
  tab.click("Redo")
  expect note_at(tab, "B") == "Starts on 4"
  tab.press("ctrl+z")
  tab.press("ctrl+z")
  expect note_at(tab, "A") == "Unknown"
}

test "a solved puzzle leads on to the next" {
  tab = open_tab("/")
  show_solution(tab)
  tab.click("Next puzzle")
  expect tab.is_visible("No. 2") and tab.is_visible("Hint") and note_at(tab, "A") == "Unknown"
}

test "two tabs on one puzzle share their notes, and neither can undo the other's" {
  (left, right) = (open_tab("/"), open_tab("/"))
  fill(left, "A", 1)
  fill(right, "B", 4)
  expect note_at(left, "B") == "Starts on 4" and note_at(right, "A") == "Starts on 1"
  expect left.is_disabled("Undo")
  left.click("Midtown")
  fill(left, "A", 3)
  expect note_at(right, "A") == "Starts on 1" and right.is_enabled("Undo")
}

test "play goes on when the storage is damaged or full" {
  tab = open_tab("/")
  tab.store(:local, storage_key, "nonsense")
  tab.reload()
  tab.set_storage_full(true)
  fill(tab, "A", 1)
  fill(tab, "B", 4)
  expect note_at(tab, "A") == "Starts on 1" and note_at(tab, "B") == "Starts on 4"
}
