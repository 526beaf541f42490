// The five rules are checked against a model that lists every timing of each route.
import ./helpers { every_ride }
import ./hint { find }
import ./note { Note }
import ./puzzle { Puzzle }
import ./town { District }
import ./trip { Stop }

// A report, and all the timings of its route that explain it.
data Report { route: List<Size>, timings: List<List<Beat>>, has_waiting: Bool }

fn modeled(trip: Trip, blank: [List<Beat>]) -> Report {
  rides = every_ride(trip, blank).filter(ride => ride.is_as_reported)
  times = rides[0].times
  Report {
    route: trip.stops.map(stop => stop.junction),
    timings: rides.map(ride => ride.timing),
    has_waiting: any at in 1..times.size { times[at] > times[at - 1] + 1 },
  }
}

fn modeled_round(reports: [Report], notes: [List<Beat>]) -> List<List<Beat>> {
  var after: List<List<Beat>> = copy notes
  for report in reports {
    open = report.timings.filter(timing => report.route.all(at => notes[at].has(timing[at])))
    for at in report.route {
      after[at].retain(beat => open.any(timing => timing[at] == beat))
    }
  }

  after
}

// This is none if the reports never fix every light.
fn rounds_to_solve(reports: [Report], blank: [List<Beat>]) -> Int? {
  var notes: List<List<Beat>> = copy blank, rounds = 0
  while notes.any(beats => beats.size != 1) {
    after = modeled_round(reports, notes)
    if after == notes { return none }
    (notes, rounds) = (after, rounds + 1)
  }

  rounds
}

const numbers: List<Int> = List.filled_by(100, at => at + 1) + [999_999]

test "Hard Nos. 1 to 100 and 999,999 meet the five rules" {
  set_time_limit(5m)
  district = each(District.all)
  blank = List.filled(district.junction_count(), all_beats)
  for number in numbers {
    puzzle = Puzzle(district, number, level: :hard)
    reports = puzzle.trips.map(trip => modeled(trip, blank))
    for at, report in reports {
      expect modeled_round([report], blank).all(beats => beats.size >= 2)
      expect rounds_to_solve(reports[..at] + reports[at + 1..], blank) is none
    }

    expect rounds_to_solve(reports, blank) is some(rounds) and rounds >= 3
    expect reports.count(it => it.has_waiting) >= reports.count(it => not it.has_waiting)
    expect puzzle.solution != Puzzle(district, number).solution
  }
}

test "a Hard puzzle's first hint fills nothing in, and following the hints solves it" {
  set_time_limit(3m)
  district = each(District.all)
  for number in numbers {
    puzzle = Puzzle(district, number, level: :hard)
    var notes = List.filled(district.junction_count(), Note())
    expect find(puzzle, notes)?.advice is some(:deduce(first))
      and first.ruled_out.size >= 1
      and first.left.size >= 2
    while find(puzzle, notes) is some(hint) { hint.follow(edit notes[hint.junction]) }
    expect notes.map(note => note.answer()) == puzzle.solution.map(start => some(start))
  }
}

// The courier gets to the only light on 1, and leaves it at once or after a wait.
fn past_one_light(arrival: Size) -> Trip {
  Trip { departure: 0, arrival, stops: [Stop { junction: 0, street: :east_west }] }
}

expect not gives_light_away(past_one_light(2), 1) and gives_light_away(past_one_light(3), 1)
expect is_half_waiting([2, 3].map(past_one_light))
expect not is_half_waiting([2, 2, 3].map(past_one_light))
