import ./helpers { Sample, every_ride }
import ./signal { all_beats }

test "a trip rules out just the beats that no timing can square with it" (sample: Sample) {
  (trip, options) = (sample.trip(), sample.options())
  rides = every_ride(trip, options).filter(ride => ride.is_as_reported)
  expect is_possible(trip, options) == not rides.is_empty()
  for at, starts in options {
    is_on_route = trip.stops.any(stop => stop.junction == at)
    for start in starts {
      is_used = rides.any(ride => ride.timing[at] == start or not is_on_route)
      expect rules_out(trip, options, at, start) == not is_used
    }
  }
}

test "a later trip lets an earlier one tell more" {
  first = Stop { junction: 0, street: :east_west }
  across = Trip { departure: 0, arrival: 6, stops: [first, Stop { ..first, junction: 1 }] }
  short = Trip { departure: 0, arrival: 4, stops: [first] }
  var options = List.filled(2, all_beats)
  settle([across], edit options)

  // However the three beats of waiting were shared, the second light was green on 5.
  expect options == [all_beats, [3, 4, 5]]
  settle([across, short], edit options)
  expect options == [[3], [5]]
}
