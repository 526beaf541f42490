// What one trip can tell about the signals. Throughout, `options` lists for each junction the
// starting beats that it might still have.
import ./signal { Beat, Wait, all_waits, beat_at, wait_for_green }
import ./trip { Stop, Trip }

part proofs/deduce

pub spec fn leaves_open(options: [List<Beat>], timing: [Beat]) -> Bool {
  options.size == timing.size and every at in 0..timing.size { options[at].has(timing[at]) }
}

// A player's notes always leave a beat at each junction.
pub fn has_choices(options: [List<Beat>]) -> Bool { options.all(starts => starts.size > 0) }

// The timing is still open, and explains the trip.
pub spec fn could_be(trip: Trip, options: [List<Beat>], timing: [Beat]) -> Bool {
  leaves_open(options, timing) and trip.fits(timing)
}

// The timing is still open, and explains the complaints before stop number `index`.
pub spec fn could_reach(trip: Trip, options: [List<Beat>], timing: [Beat], index: Size) -> Bool {
  require index <= trip.stops.size

  leaves_open(options, timing)
    and trip.is_within(timing.size)
    and every at in 0..index { trip.stops[at].complaint.allows(trip.wait_at(at, timing)) }
}

// With that start at that junction, no choice of open beats at the others explains the trip.
pub spec fn is_ruled_out(trip: Trip, options: [List<Beat>], junction: Size, start: Beat) -> Bool {
  require junction < options.size

  every timing: List<Beat> {
    if tries(timing, options, junction, start) { not trip.fits(timing) }
  }
}

pub spec fn tries(timing: [Beat], options: [List<Beat>], junction: Size, start: Beat) -> Bool {
  timing.size == options.size and every at in 0..timing.size {
    if at == junction { timing[at] == start } else { options[at].has(timing[at]) }
  }
}

// The trip rules out none of the open beats on its route.
pub spec fn is_spent(trip: Trip, options: [List<Beat>]) -> Bool {
  trip.is_within(options.size) and every stop in trip.stops {
    every start in options[stop.junction] { not is_ruled_out(trip, options, stop.junction, start) }
  }
}

// A player who reads one trip at a time can get no further.
pub spec fn is_stuck(trips: [Trip], options: [List<Beat>]) -> Bool {
  every trip in trips { is_spent(trip, options) }
}

pub spec fn is_inside(inner: [List<Beat>], outer: [List<Beat>]) -> Bool {
  inner.size == outer.size and every at, starts in inner {
    every start in starts { outer[at].has(start) }
  }
}

pub fn can_wait(stop: Stop, starts: [Beat], now: Beat, wait: Wait) -> Bool {
  stop.complaint.allows(wait)
    and starts.any(start => wait_for_green(start, stop.street, now) == wait)
}

// Whether a courier who gets to stop `from` at `time` could get to stop `to` at just `goal`.
pub fn can_ride(
  trip: Trip,
  options: [List<Beat>],
  from: Size,
  time: Int,
  to: Size,
  goal: Int,
) -> Bool {
  require from <= to <= trip.stops.size and trip.is_within(options.size) and goal >= 0

  if from == to { return time == goal }
  stop = trip.stops[from]
  all_waits.any(
    wait => time < goal - wait
      and can_wait(stop, options[stop.junction], beat_at(time), wait)
      and can_ride(trip, options, from + 1, time + wait + 1, to, goal)
  )
}

pub fn is_possible(trip: Trip, options: [List<Beat>]) -> Bool {
  require trip.is_within(options.size)
  claim every timing: List<Beat> {
    if could_be(trip, options, timing) { result }
  }

  claim if result and has_choices(options) {
    any timing: List<Beat> { could_be(trip, options, timing) }
  }

  prove every timing: List<Beat> {
    if could_be(trip, options, timing) {
      can_ride(trip, options, 0, trip.departure + 1, trip.stops.size, trip.arrival)
    }
  } by {
    finds_real_ride(trip, options, timing, 0, trip.stops.size)
  }

  is_found = can_ride(trip, options, 0, trip.departure + 1, trip.stops.size, trip.arrival)
  prove if is_found and has_choices(options) {
    could_be(
      trip,
      options,
      steered(trip, options, first_timing(options), 0, trip.stops.size, trip.arrival),
    )
  }

  is_found
}

pub fn supposing(take options: List<List<Beat>>, junction: Size, start: Beat) -> List<List<Beat>> {
  options[junction] = [start]
  options
}

pub fn rules_out(trip: Trip, options: [List<Beat>], junction: Size, start: Beat) -> Bool {
  require trip.is_within(options.size) and junction < options.size

  // A beat that could be the right one is never ruled out, and every other is.
  claim if result { is_ruled_out(trip, options, junction, start) }
  claim if has_choices(options) and not result { not is_ruled_out(trip, options, junction, start) }

  not is_possible(trip, supposing(options, junction, start))
}

// Crosses out what the trip rules out, at each junction on its route.
pub fn narrow(trip: Trip, edit options: List<List<Beat>>) {
  require trip.is_within(options.size)
  claim options.size == old options.size
  claim every timing: List<Beat> {
    if leaves_open(old options, timing) and trip.fits(timing) { leaves_open(options, timing) }
  }

  claim every stuck: List<List<Beat>> {
    if is_inside(stuck, old options) and is_spent(trip, stuck) { is_inside(stuck, options) }
  }

  // If it crosses nothing out, there was nothing to cross out.
  claim open_beats(options) <= open_beats(old options)
  claim if open_beats(options) == open_beats(old options) {
    options == old options and (is_spent(trip, options) or not has_choices(options))
  }

  for index, stop in trip.stops {
    invariant open_beats(options) <= open_beats(old options)
    invariant if open_beats(options) == open_beats(old options) { options == old options }
    invariant if open_beats(options) == open_beats(old options) and has_choices(options) {
      every passed in trip.stops[..index] {
        every start in options[passed.junction] {
          not is_ruled_out(trip, old options, passed.junction, start)
        }
      }
    }

    at = stop.junction
    prove every stuck: List<List<Beat>> {
      if is_inside(stuck, options) and is_spent(trip, stuck) {
        every start in stuck[at] { not is_ruled_out(trip, options, at, start) }
      }
    }

    options[at] = options[at].filter(start => not rules_out(trip, options, at, start))
  }
}

// Goes over the trips, one at a time as a person would, until none has more to tell.
pub fn settle(trips: [Trip], edit options: List<List<Beat>>) {
  require trips.all(trip => trip.is_within(options.size))
  claim options.size == old options.size
  claim every timing: List<Beat> {
    if leaves_open(old options, timing) and trips.all(trip => trip.fits(timing)) {
      leaves_open(options, timing)
    }
  }

  // It gets no further than a player would, in whatever order they read the trips.
  claim every stuck: List<List<Beat>> {
    if is_inside(stuck, old options) and is_stuck(trips, stuck) { is_inside(stuck, options) }
  }

  // And it doesn't stop before they would.
  claim if has_choices(options) { is_stuck(trips, options) }

  loop {
    before = count_open(options)
    spec unread = options
    for index, trip in trips {
      invariant open_beats(options) <= before
      invariant if open_beats(options) == before {
        options == unread and (is_stuck(trips[..index], options) or not has_choices(options))
      }

      narrow(trip, edit options)
    }

    if count_open(options) == before { return }
  }
}

pub fn count_open(options: [List<Beat>]) -> Int {
  claim result == open_beats(options)

  options.sum(starts => starts.size)
}

// The same count for proofs, in which it can't overflow.
spec fn open_beats(options: [List<Beat>]) -> Int { options.sum(starts => starts.size) }
