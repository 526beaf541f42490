import test_tabs { css, open_tab }
import ../helpers { cross_out, fill, map_color, mark_of, pick }
import ../rules/puzzle { Puzzle }
import ../rules/town { District }

with test_tabs

test "each report gives its times, its route and where the courier complained" {
  tab = open_tab("/")
  expect tab.texts(css(".times")) == ["1 → 5", "4 → 15", "0 → 6", "2 → 8", "0 → 3", "6 → 14"]
  expect tab.texts(css("#report-5 .stop")) == ["D", "E", "B"]
  expect tab.texts(css("#report-5 .complaint")) == ["D", "B"]
  pick(tab, "Zeke")
  expect tab.has_text(css(".itinerary"), "Left the toy shop at 6, reached the florist at 14.")
  expect tab.texts(css("q"))
    == ["I sat at D for 2 whole beats! Red at B, of course. I didn’t count how long."]
  expect tab.is_visible("4 blocks, so 4 beats of waiting")
}

test "the map has just the selected courier's route" {
  tab = open_tab("/")
  expect map_color(tab, 167.0, 280.0) == colors.courier(0)
  expect map_color(tab, 208.0, 234.0) == colors.complaint
  pick(tab, "Yara")
  expect map_color(tab, 167.0, 280.0) == "#000000"
  expect map_color(tab, 433.0, 280.0) == colors.courier(4)
}

test "a report is marked as the notes explain it or contradict it" {
  tab = open_tab("/")
  pick(tab, "Yara")
  fill(tab, "C", 5)
  expect tab.is_visible("Yara’s trip is still possible.")
  fill(tab, "F", 4)
  expect tab.texts(css("#tally")) == ["1 of 6 explained"]
  expect tab.texts(css(".report:has(.explained) strong")) == ["Yara"]

  // Yara gets to F at 2, and north–south would then be red until 5.
  fill(tab, "F", 2)
  expect tab.is_visible("Too late: Yara couldn’t arrive until 6, but did at 3.")
  expect tab.texts(css(".report:has(.clash) strong")) == ["Yara"]
}

test "a report has more to tell until all that it rules out is crossed out" {
  tab = open_tab("/")
  expect tab.count(css(".mark[aria-label='Has more to tell']")) == 6
  fill(tab, "A", 1)
  expect mark_of(tab, "Rosa") == "Has more to tell"
  cross_out(tab, "D", [4, 5])
  expect mark_of(tab, "Rosa") == "Has more to tell"
  tab.hover("Start on 0")
  expect tab.is_visible("Trying 0 at D. Your timings explain Rosa’s trip.")
  expect mark_of(tab, "Rosa") == "Has more to tell"
  cross_out(tab, "D", [3])
  expect mark_of(tab, "Rosa") == "Open"
  fill(tab, "D", 0)
  expect mark_of(tab, "Rosa") == "Explained" and tab.texts(css("#tally")) == ["1 of 6 explained"]
}

test "a new note can give a report more to tell again" {
  tab = open_tab("/")
  cross_out(tab, "E", [1])
  cross_out(tab, "B", [2])
  cross_out(tab, "C", [0, 1, 2])
  expect mark_of(tab, "Uma") == "Open"
  fill(tab, "B", 4)
  expect mark_of(tab, "Uma") == "Has more to tell"
  tab.click("Undo")
  expect mark_of(tab, "Uma") == "Open"
}

test "what a report has to tell goes by the notes, even when they're wrong" {
  tab = open_tab("/")
  fill(tab, "C", 0)
  expect mark_of(tab, "Uma") == "Contradicted" and mark_of(tab, "Yara") == "Has more to tell"
  cross_out(tab, "F", [0, 1, 2])
  expect mark_of(tab, "Yara") == "Open"
}

// The page makes its puzzles in JavaScript, and the tests that pin them run as native code.
test "the browser makes the same puzzle from the last number" {
  tab = open_tab("/?district=downtown&puzzle=999999")
  expect tab.texts(css(".times")).join(", ")
    == "7 → 24, 0 → 4, 6 → 12, 4 → 15, 5 → 11, 2 → 11, 0 → 9, 7 → 21, 7 → 16, 6 → 20, 7 → 18, 2 → 7"
  expect tab.texts(css(".complaint")).join("") == "NKLPHJIGMNKPCBFE"
  expect tab.texts(css("#report-0 .stop")) == ["N", "J", "K", "L", "P"]
}

test "the browser makes the same Hard puzzle as the rules do" {
  district = each(District.all)
  tab = open_tab("/?district={district.name}&puzzle=999999&level=hard")
  trips = Puzzle(district, 999_999, level: :hard).trips
  stops = trips.flat_map(trip => trip.stops)
  expect tab.texts(css(".times")) == trips.map(trip => "{trip.departure} → {trip.arrival}")
  expect tab.texts(css(".stop")) == stops.map(stop => names.junction(stop.junction))
  expect tab.count(css(".complaint")) == stops.count(stop => stop.complaint != :nothing)
}
