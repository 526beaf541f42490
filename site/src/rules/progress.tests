import ./helpers { Ride, Sample, every_ride }
import ./puzzle { Puzzle }
import ./signal { all_beats }

fn progress_of(rides: [Ride]) -> Progress? {
  places = (try rides.first()).times.size
  times = List.filled_by(places, at => Set.of(rides.map(ride => ride.times[at])).keys().sorted())

  Progress { times }
}

test "the progress has just the times that some timing gives" (sample: Sample) {
  (trip, options) = (sample.trip(), sample.options())
  rides = every_ride(trip, options)
  expect progress_of(rides) == by_signals(trip, options)
  expect progress_of(rides.filter(ride => ride.is_as_reported)) == by_report(trip, options)
}

test "the passages are just those of the rides that match the report" (sample: Sample) {
  (trip, options) = (sample.trip(), sample.options())
  rides = every_ride(trip, options).filter(ride => ride.is_as_reported)
  for at in 0..trip.stops.size {
    expected = rides.map(ride => Passage { reached: ride.times[at], left: ride.times[at + 1] - 1 })
    expect Set.of(passages(trip, options, at)) == Set.of(expected)
  }
}

test "the earliest and the latest are the two edges" {
  progress = Progress { times: [[1], [2, 4, 5], [6]] }
  expect progress.earliest() == [1, 2, 6]
  expect progress.latest() == [1, 5, 6]
}

test "a courier stands still at a red light, and before and after the trip" {
  times = [-1.0, 0.5, 1.0, 3.0, 3.5, 5.0, 9.0]
  expect times.map(time => distance_at([1, 4, 5], time)) == [0.0, 0.5, 1.0, 1.0, 1.5, 3.0, 3.0]
}

// Generated notes are seldom blank all the way along, which is when the band is widest.
test "with no notes, the progress of each Downtown trip is exact" {
  options = List.filled(16, all_beats)
  for trip in Puzzle(:downtown, each(7, 999_999)).trips {
    rides = every_ride(trip, options)
    expect progress_of(rides) == by_signals(trip, options)
    expect progress_of(rides.filter(ride => ride.is_as_reported)) == by_report(trip, options)
  }
}
