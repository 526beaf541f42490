test "every puzzle can be solved one trip at a time" (district: District, number: u32) {
  puzzle = Puzzle(district, number)
  var options = List.filled(district.junction_count(), all_beats)
  settle(puzzle.trips, edit options)
  expect options == puzzle.solution.map(start => List.filled(1, start))
}

test "of all 1,296 timings of the Old Town, one explains the trips" {
  puzzle = Puzzle(:village, each(1..=10))
  timings: List<List<Beat>> = List.filled_by(1296, n => [n % 6, n / 6 % 6, n / 36 % 6, n / 216])
  expect timings.filter(timing => explains(timing, puzzle.trips)) == [puzzle.solution]
}
