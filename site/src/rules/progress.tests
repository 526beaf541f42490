import ./helpers { Ride, Sample, every_ride }

fn progress_of(rides: [Ride]) -> Progress? {
  if rides.is_empty() { return none }
  times = List.filled_by(4, at => {
    List.filled_by(300, time => Int(time)).filter(time => rides.any(ride => ride.times[at] == time))
  })

  Progress { times }
}

test "the progress has just the times that some timing gives" (sample: Sample) {
  (trip, options) = (sample.trip(), sample.options())
  rides = every_ride(trip, options)
  expect progress_of(rides) == by_signals(trip, options)
  expect progress_of(rides.filter(ride => ride.is_as_reported)) == by_report(trip, options)
}

test "the passages are just those of the rides that match the report" (sample: Sample) {
  (trip, options) = (sample.trip(), sample.options())
  rides = every_ride(trip, options).filter(ride => ride.is_as_reported)
  for at in 0..3 {
    expected = rides.map(ride => Passage { reached: ride.times[at], left: ride.times[at + 1] - 1 })
    expect Set.of(passages(trip, options, at)) == Set.of(expected)
  }
}

test "the earliest and the latest are the two edges" {
  progress = Progress { times: [[1], [2, 4, 5], [6]] }
  expect progress.earliest() == [1, 2, 6]
  expect progress.latest() == [1, 5, 6]
}

test "a courier stands still at a red light, and before and after the trip" {
  times = [-1.0, 0.5, 1.0, 3.0, 3.5, 5.0, 9.0]
  expect times.map(time => distance_at([1, 4, 5], time)) == [0.0, 0.5, 1.0, 1.0, 1.5, 3.0, 3.0]
}
