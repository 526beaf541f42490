test "every puzzle can be solved one trip at a time" (district: District, number: u32) {
  puzzle = Puzzle(district, number)
  var options = List.filled(district.junction_count(), all_beats)
  settle(puzzle.trips, edit options)
  expect options == puzzle.solution.map(start => List.filled(1, start))
}

// Links and saved notes name a puzzle by its number, so a change here would spoil them.
test "a number keeps its puzzle" {
  arrivals = District.all.map(district => Puzzle(district, 7).trips.map(trip => trip.arrival))
  expect arrivals[0] == [3, 9, 11, 12] and arrivals[1] == [17, 17, 8, 7, 13]
  expect arrivals[2] == [13, 14, 14, 16, 12, 19, 16]
  expect arrivals[3] == [21, 10, 10, 20, 10, 15, 16, 14, 10, 13, 13, 10, 15, 9, 24]
}

test "of all 1,296 timings of the Old Town, one explains the trips" {
  puzzle = Puzzle(:village, each(1..=10))
  timings: List<List<Beat>> = List.filled_by(1296, n => [n % 6, n / 6 % 6, n / 36 % 6, n / 216])
  expect timings.filter(timing => explains(timing, puzzle.trips)) == [puzzle.solution]
}
