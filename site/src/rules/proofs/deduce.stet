// The search is exact: it overlooks no ride, and each ride that it finds has a timing.
part of deduce

// The search never overlooks a ride that really happened.
pub proof fn finds_real_ride(
  trip: Trip,
  options: [List<Beat>],
  timing: [Beat],
  from: Size,
  to: Size,
) {
  require from <= to <= trip.stops.size and could_reach(trip, options, timing, to)
  claim can_ride(trip, options, from, trip.time_at(from, timing), to, trip.time_at(to, timing))

  if from < to { finds_real_ride(trip, options, timing, from + 1, to) }
}

// A timing to start from, before any stop has been steered.
pub spec fn first_timing(options: [List<Beat>]) -> [Beat] {
  require has_choices(options)
  claim leaves_open(options, result)

  options.map(starts => starts[0])
}

// Changes the timing one stop at a time, so that the courier takes a ride that the search found.
pub spec fn steered(
  trip: Trip,
  options: [List<Beat>],
  timing: [Beat],
  from: Size,
  to: Size,
  goal: Int,
) -> [Beat] {
  opaque

  require from <= to <= trip.stops.size and could_reach(trip, options, timing, from)
  require goal >= 0 and can_ride(trip, options, from, trip.time_at(from, timing), to, goal)
  decreases to - from
  claim could_reach(trip, options, result, to) and trip.time_at(to, result) == goal
  claim every at in 0..=from { trip.time_at(at, result) == trip.time_at(at, timing) }

  if from == to { return timing }
  (stop, time) = (trip.stops[from], trip.time_at(from, timing))
  for start in options[stop.junction] {
    wait = wait_for_green(start, stop.street, beat_at(time))
    if stop.complaint.allows(wait)
        and time < goal - wait
        and can_ride(trip, options, from + 1, time + wait + 1, to, goal) {
      var changed: List<Beat> = timing
      changed[stop.junction] = start
      proof later_signals_dont_matter(trip, timing, changed, from)
      return steered(trip, options, changed, from + 1, to, goal)
    }
  }

  never
}

pub proof fn later_signals_dont_matter(trip: Trip, a: [Beat], b: [Beat], last: Size) {
  require last <= trip.stops.size and trip.is_within(a.size) and a.size == b.size
  require every at in 0..last { a[trip.stops[at].junction] == b[trip.stops[at].junction] }
  claim every at in 0..=last { trip.time_at(at, a) == trip.time_at(at, b) }
  claim every at in 0..last { trip.wait_at(at, a) == trip.wait_at(at, b) }

  if last > 0 { later_signals_dont_matter(trip, a, b, last - 1) }
}
