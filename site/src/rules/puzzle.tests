import codec
import sha256
import ./trip { Stop }

test "every puzzle can be solved one trip at a time" (district: District, number: u32) {
  puzzle = Puzzle(district, number, level: each(Level.all))
  var options = List.filled(district.junction_count(), all_beats)
  settle(puzzle.trips, edit options)
  expect options == puzzle.solution.map(start => List.filled(1, start))
}

// The map draws `route_of`, and the claims don't reach that.
test "a puzzle's trips follow the streets of the map" (district: District, number: u32) {
  for trip in Puzzle(district, number, level: each(Level.all)).trips {
    spots = district.route_of(trip)
    expect 1 <= trip.stops.size <= district.most_stops
    expect spots.size == trip.stops.size + 2 and Set.of(spots).size == spots.size
    for at, spot in spots {
      is_junction = 0 <= spot.column < district.columns and 0 <= spot.row < district.rows
      expect is_junction == (0 < at < spots.size - 1)
      if at > 0 { expect spot.is_beside(spots[at - 1]) }
    }

    for at, stop in trip.stops {
      (from, to) = (spots[at], spots[at + 1])
      expect stop.junction == to.row * district.columns + to.column
      expect (stop.street == :north_south) == (from.column == to.column)
    }
  }
}

// Links and saved notes name a puzzle by its number, so a change here would spoil them.
test "a number keeps its puzzle" {
  arrivals = District.all.map(district => Puzzle(district, 7).trips.map(trip => trip.arrival))
  expect arrivals[0] == [3, 9, 11, 12] and arrivals[1] == [17, 17, 8, 7, 13]
  expect arrivals[2] == [13, 14, 14, 16, 12, 19, 16]
  expect arrivals[3] == [21, 10, 10, 20, 10, 15, 16, 14, 10, 13, 13, 10, 15, 9, 24]
}

test "of all 1,296 timings of the Old Town, one explains the trips" {
  puzzle = Puzzle(:village, each(1..=10), level: each(Level.all))
  timings: List<List<Beat>> = List.filled_by(1296, n => [n % 6, n / 6 % 6, n / 36 % 6, n / 216])
  expect timings.filter(timing => explains(timing, puzzle.trips)) == [puzzle.solution]
}

fn describe_stop(stop: Stop) -> Text {
  street = if stop.street == :east_west { "ew" } else { "ns" }
  complaint = match stop.complaint {
    :nothing => ""
    :stopped => "!"
    :waited(beats) => "!{beats}"
  }

  "{stop.junction}{street}{complaint}"
}

// All that a player is told, and the answer. "3ns!2" is a complaint of two beats at junction 3, on
// its north–south street.
fn describe(puzzle: Puzzle) -> Text {
  var lines: List<Text> = ["starts {puzzle.solution.map(start => "{start}").join(" ")}"]
  for trip in puzzle.trips {
    stops = trip.stops.map(describe_stop).join(" ")
    lines.push(
      "shop {trip.origin} at {trip.departure}, {stops}, shop {trip.destination} at {trip.arrival}"
    )
  }

  lines.join("\n")
}

fn fingerprint(district: District, level: Level) -> Text {
  numbers = List.filled_by(25, at => at + 1) + [1000, 999_999]
  puzzles = numbers.map(number => describe(Puzzle(district, number, level: level)))
  codec.hex(sha256.sha256(puzzles.join("\n\n"))[..8])
}

// The fingerprints were taken from the published puzzles. If they change, mend the generator.
test "a number keeps its routes, its complaints and its solution" {
  expect District.all.map(district => fingerprint(district, :normal))
    == ["521df88ac92b19e7", "ac2c40a091c363fb", "84c1dc3ad65a39eb", "18506666c6bf4a1a"]
  expect describe(Puzzle(:market, 7)) == """
    starts 4 3 3 1 3 5
    shop 3 at 10, 2ew 1ew!3 0ew, shop 0 at 17
    shop 0 at 10, 0ns!2 3ns!, shop 7 at 17
    shop 9 at 2, 0ew! 1ew 4ns 3ew, shop 8 at 8
    shop 3 at 2, 2ew 5ns 4ew 1ns, shop 1 at 7
    shop 5 at 5, 5ns!2 4ew 1ns, shop 1 at 13
    """
}

test "a Hard number keeps its routes, its complaints and its solution" {
  expect District.all.map(district => fingerprint(district, :hard))
    == ["4c60a35056f42f9f", "ad9c0a5554ecf610", "d5b58f36508192de", "3cfec225cb777878"]
}

test "the last junction can be filled in or whittled down, and nothing less wins" {
  puzzle = Puzzle(:village, 7)
  var notes = List.filled(4, Note())
  for at, start in [4, 1, 5] { notes[at].apply(:fill(start)) }
  for beat in 0..5 {
    expect not puzzle.is_solved_by(notes)
    notes[3].apply(:toggle_cross(beat))
  }

  expect puzzle.is_solved_by(notes)
  notes[3].apply(:fill(2))
  expect not puzzle.is_solved_by(notes)
  notes[3].apply(:fill(5))
  expect puzzle.is_solved_by(notes)
}
