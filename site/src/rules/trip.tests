import ./helpers { Sample, every_ride }

// With the timing [3, 0], this courier waits from 1 to 3, meets a green on 4, and arrives on 5.
fn errand(first: Complaint, second: Complaint = :nothing, arrival: Int = 5) -> Trip {
  stops: List<Stop> = [
    Stop { junction: 0, street: :east_west, complaint: first },
    Stop { junction: 1, street: :north_south, complaint: second },
  ]
  Trip { departure: 0, arrival, stops }
}

test "a trip takes a beat for each block, and its waits" {
  trip = errand(:nothing)
  expect [0, 1, 2].map(index => trip.time_at(index, [3, 0])) == [1, 4, 5]
  expect [0, 1, 2].map(index => trip.time_at(index, [4, 5])) == [1, 5, 9]
}

test "a timing has to explain the arrival" {
  expect errand(:nothing).fits([3, 0])
  expect not errand(:nothing, arrival: each(4, 6)).fits([3, 0])
}

test "a timing has to explain each complaint" {
  expect errand(:stopped).fits([3, 0])
  expect errand(:waited(2)).fits([3, 0])
  expect not errand(:waited(1)).fits([3, 0])
  expect not errand(:nothing, second: :stopped).fits([3, 0])
}

expect not errand(:nothing).fits([3])

// Every claim about a puzzle rests on `fits`, so it's checked against the model too.
test "a timing fits just when the model's courier rides as reported" (sample: Sample) {
  trip = sample.trip()
  for ride in every_ride(trip, sample.options()) {
    expect trip.schedule(ride.timing) == ride.times
    expect trip.fits(ride.timing) == ride.is_as_reported
  }
}
