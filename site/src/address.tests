// Links, and which puzzle the page goes back to.
import random
import test_tabs { css, open_tab, role }
import ./helpers { chosen, fill, note_at }
import ./rules/level { Level }
import ./rules/puzzle_id { PuzzleId, first_puzzle }
import ./rules/town { District }

with test_tabs

test "a link opens its puzzle, and a broken one opens the last puzzle" {
  tab = open_tab("/?district=downtown&puzzle=77")
  expect tab.count(css(".map button")) == 16 and tab.is_visible("No. 77")
  tab.visit("/?district=moon&puzzle=-3")
  expect tab.address() == "/?district=downtown&puzzle=77"
  expect open_tab("/?district=moon&puzzle=-3", browser: "new").address()
    == "/?district=market&puzzle=1"
}

test "a puzzle from a link is remembered, at either level, with notes on it or not" {
  set_time_limit(2m)
  (downtown, midtown) = ("/?district=downtown&puzzle=77", "/?district=midtown&puzzle=5&level=hard")
  open_tab(downtown).close()
  for address in ["/", "/?district=moon&puzzle=-3"] {
    expect open_tab(address).address() == downtown
  }

  open_tab(midtown).close()
  tab = open_tab("/")
  expect tab.address() == midtown
  for label in ["Normal", "Downtown"] { tab.click(label) }
  expect tab.address() == downtown
  fill(tab, "A", 1)
  tab.click("Market")
  tab.visit(downtown)
  tab.close()
  later = open_tab("/")
  expect later.address() == downtown and note_at(later, "A") == "Starts on 1"
}

test "a friend's puzzle is still there after a look at another district" {
  tab = open_tab("/?district=downtown&puzzle=77")
  tab.click("Market")
  tab.click("Downtown")
  expect tab.address() == "/?district=downtown&puzzle=77"
}

test "a district's button goes back to the puzzle that was left there, however that was reached" {
  is_by_link = each(true, false)
  is_written_on = each(false, true)
  has_earlier_notes = each(false, true)
  tab = open_tab("/?district=village&puzzle=4")
  if has_earlier_notes { tab.press("1") }
  if is_by_link { tab.visit("/?district=village&puzzle=5") } else { tab.click("Next number") }
  if is_written_on { tab.press("2") }
  tab.click("Market")
  tab.click("Old Town")
  expect tab.address() == "/?district=village&puzzle=5"
  tab.click("Previous number")
  expect note_at(tab, "A") == if has_earlier_notes { "Starts on 1" } else { "Unknown" }
}

test "a level or a district goes to the puzzle that was last open at both" {
  tab = open_tab("/?district=midtown&puzzle=5&level=hard")
  for (button, expected) in [
    ("Normal", "Midtown, Normal, No. 1"),
    ("Next number", "Midtown, Normal, No. 2"),
    ("Hard", "Midtown, Hard, No. 5"),
    ("Downtown", "Downtown, Hard, No. 1"),
    ("Midtown", "Midtown, Hard, No. 5"),
    ("Normal", "Midtown, Normal, No. 2"),
    ("Hard", "Midtown, Hard, No. 5"),
  ] {
    tab.click(role(:button, button))
    expect chosen(tab) == expected
  }

  tab.visit(each("/", "/?level=normal", "/?district=moon&puzzle=3"))
  expect chosen(tab) == "Midtown, Hard, No. 5"
  expect tab.address() == "/?district=midtown&puzzle=5&level=hard"
  tab.click("Normal")
  tab.visit("/?level=hard")
  expect tab.address() == "/?district=midtown&puzzle=2"
}

fn link_to(id: PuzzleId) -> Text {
  "/?district={id.district.name}&puzzle={id.number}{if id.level == :hard { "&level=hard" } else { "" }}"
}

type Way = link | link_in_new_tab | district_button | level_button | next_number | write

test "however each puzzle is reached, the last one is remembered, and the last of each series" {
  set_time_limit(3m)
  var rng = random.new(each(1, 2)), ways = Way.all.flat_map(way => List.filled(3, way))
  rng.shuffle(edit ways)
  var tab = open_tab("/"), last = first_puzzle, numbers = Map<(District, Level), Int>()
  for way in ways {
    (district, level) = (District.all[rng.below(2)], Level.all[rng.below(2)])
    match way {
      :link | :link_in_new_tab => {
        last = PuzzleId { district, level, number: 1 + rng.below(3) }
        if way == :link { tab.visit(link_to(last)) } else { tab = open_tab(link_to(last)) }
      }
      :district_button => {
        tab.click(role(:button, district.label))
        last = PuzzleId { ..last, district, number: numbers.get((district, last.level)) else 1 }
      }
      :level_button => {
        tab.click(role(:button, level.label))
        last = PuzzleId { ..last, level, number: numbers.get((last.district, level)) else 1 }
      }
      :next_number => {
        tab.click(role(:button, "Next number"))
        last = PuzzleId { ..last, number: last.number + 1 }
      }
      :write => tab.press("1")
    }

    numbers[(last.district, last.level)] = last.number
    bare = open_tab("/")
    expect tab.address() == link_to(last) and bare.address() == link_to(last)
    bare.close()
  }
}
