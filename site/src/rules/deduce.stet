// What one trip can tell about the signals. Throughout, `options` lists for each junction the
// starting beats that it might still have.
import ./signal { Beat, Wait, all_waits, beat_at, wait_for_green }
import ./trip { Stop, Trip }

pub spec fn leaves_open(options: [List<Beat>], timing: [Beat]) -> Bool {
  options.size == timing.size and every at in 0..timing.size { options[at].has(timing[at]) }
}

pub fn can_wait(stop: Stop, starts: [Beat], now: Beat, wait: Wait) -> Bool {
  stop.complaint.allows(wait)
    and starts.any(start => wait_for_green(start, stop.street, now) == wait)
}

// Whether a courier who gets to stop `from` at `time` could get to stop `to` at just `goal`.
pub fn can_ride(
  trip: Trip,
  options: [List<Beat>],
  from: Size,
  time: Int,
  to: Size,
  goal: Int,
) -> Bool {
  require from <= to <= trip.stops.size and trip.is_within(options.size) and goal >= 0

  if from == to { return time == goal }
  stop = trip.stops[from]
  all_waits.any(
    wait => time < goal - wait
      and can_wait(stop, options[stop.junction], beat_at(time), wait)
      and can_ride(trip, options, from + 1, time + wait + 1, to, goal)
  )
}

// The search never overlooks a ride that really happened.
pub proof fn finds_real_ride(
  trip: Trip,
  options: [List<Beat>],
  timing: [Beat],
  from: Size,
  to: Size,
) {
  require from <= to <= trip.stops.size and leaves_open(options, timing) and trip.fits(timing)
  claim can_ride(trip, options, from, trip.time_at(from, timing), to, trip.time_at(to, timing))

  if from < to { finds_real_ride(trip, options, timing, from + 1, to) }
}

pub fn is_possible(trip: Trip, options: [List<Beat>]) -> Bool {
  require trip.is_within(options.size)
  claim every timing: List<Beat> {
    if leaves_open(options, timing) and trip.fits(timing) { result }
  }

  prove every timing: List<Beat> {
    if leaves_open(options, timing) and trip.fits(timing) {
      can_ride(trip, options, 0, trip.departure + 1, trip.stops.size, trip.arrival)
    }
  } by {
    finds_real_ride(trip, options, timing, 0, trip.stops.size)
  }

  can_ride(trip, options, 0, trip.departure + 1, trip.stops.size, trip.arrival)
}

pub fn supposing(take options: List<List<Beat>>, junction: Size, start: Beat) -> List<List<Beat>> {
  options[junction] = [start]
  options
}

pub fn rules_out(trip: Trip, options: [List<Beat>], junction: Size, start: Beat) -> Bool {
  require trip.is_within(options.size) and junction < options.size

  // A beat that could be the right one is never ruled out.
  claim every timing: List<Beat> {
    if result and leaves_open(options, timing) and trip.fits(timing) { timing[junction] != start }
  }

  not is_possible(trip, supposing(options, junction, start))
}

// Crosses out what the trip rules out, at each junction on its route.
pub fn narrow(trip: Trip, edit options: List<List<Beat>>) {
  require trip.is_within(options.size)
  claim options.size == old options.size
  claim every timing: List<Beat> {
    if leaves_open(old options, timing) and trip.fits(timing) { leaves_open(options, timing) }
  }

  for stop in trip.stops {
    at = stop.junction
    options[at] = options[at].filter(start => not rules_out(trip, options, at, start))
  }
}

// Goes over the trips, one at a time as a person would, until none has more to tell.
pub fn settle(trips: [Trip], edit options: List<List<Beat>>) {
  require trips.all(trip => trip.is_within(options.size))
  claim options.size == old options.size
  claim every timing: List<Beat> {
    if leaves_open(old options, timing) and trips.all(trip => trip.fits(timing)) {
      leaves_open(options, timing)
    }
  }

  loop {
    before = count_open(options)
    for trip in trips { narrow(trip, edit options) }
    if count_open(options) == before { return }
  }
}

pub fn count_open(options: [List<Beat>]) -> Int { options.sum(starts => starts.size) }
