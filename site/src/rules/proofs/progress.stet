// Carries the search's exactness over to the times that are kept for each stop.
part of progress

proof fn silence_allows_any_timing(trip: Trip, silent: Trip, options: [List<Beat>], index: Size) {
  require is_same_ride(silent, trip) and trip.is_within(options.size) and index <= trip.stops.size
  require every stop in silent.stops { stop.complaint == :nothing }
  claim every time: Int {
    is_reachable(silent, options, index, time) == is_allowed(trip, options, index, time)
  }

  prove every timing: List<Beat> {
    if leaves_open(options, timing) {
      could_reach(silent, options, timing, index)
        and silent.time_at(index, timing) == trip.time_at(index, timing)
    }
  } by {
    complaints_take_no_time(silent, trip, timing, index)
  }
}

proof fn reach_is_exact(trip: Trip, options: [List<Beat>], index: Size, time: Int) {
  require time >= 0
    and index <= trip.stops.size
    and trip.is_within(options.size)
    and has_choices(options)
  claim can_ride(trip, options, 0, trip.departure + 1, index, time)
    == is_reachable(trip, options, index, time)

  prove every timing: List<Beat> {
    if could_reach(trip, options, timing, index) and trip.time_at(index, timing) == time {
      can_ride(trip, options, 0, trip.departure + 1, index, time)
    }
  } by {
    finds_real_ride(trip, options, timing, 0, index)
  }

  if can_ride(trip, options, 0, trip.departure + 1, index, time) {
    prove could_reach(
      trip,
      options,
      steered(trip, options, first_timing(options), 0, index, time),
      index,
    )
  }
}

proof fn report_is_exact(trip: Trip, options: [List<Beat>], index: Size, time: Int) {
  require index <= trip.stops.size and trip.is_within(options.size)
  claim is_reported(trip, options, index, time)
    == (is_reachable(trip, options, index, time)
      and can_ride(trip, options, index, time, trip.stops.size, trip.arrival))

  spec end = trip.stops.size
  prove every timing: List<Beat> {
    if could_be(trip, options, timing) and trip.time_at(index, timing) == time {
      could_reach(trip, options, timing, index)
        and can_ride(trip, options, index, time, end, trip.arrival)
    }
  } by {
    finds_real_ride(trip, options, timing, index, end)
  }

  prove every timing: List<Beat> {
    if could_reach(trip, options, timing, index)
        and trip.time_at(index, timing) == time
        and can_ride(trip, options, index, time, end, trip.arrival) {
      is_reported(trip, options, index, time)
    }
  } by {
    prove could_be(trip, options, steered(trip, options, timing, index, end, trip.arrival))
  }
}

spec fn can_pass(stop: Stop, starts: [Beat], passage: Passage) -> Bool {
  wait = passage.left - passage.reached
  0 <= wait <= 3 and can_wait(stop, starts, beat_at(passage.reached), wait)
}

// A ride to a stop, a wait there and a ride onward can come from three timings, and join into one.
proof fn passage_is_exact(trip: Trip, options: [List<Beat>], index: Size, passage: Passage) {
  require index < trip.stops.size and trip.is_within(options.size)

  spec stop = trip.stops[index]
  spec has_parts = is_reported(trip, options, index, passage.reached)
    and can_pass(stop, options[stop.junction], passage)
    and is_reported(trip, options, index + 1, passage.left + 1)
  claim is_passage(trip, options, index, passage) == has_parts

  prove every timing: List<Beat> {
    if has_parts
        and could_be(trip, options, timing)
        and trip.time_at(index, timing) == passage.reached {
      is_passage(trip, options, index, passage)
    }
  } by {
    report_is_exact(trip, options, index + 1, passage.left + 1)
    prove can_ride(trip, options, index + 1, passage.left + 1, index + 1, passage.left + 1)
    spec through = steered(trip, options, timing, index, index + 1, passage.left + 1)
    prove could_be(
      trip,
      options,
      steered(trip, options, through, index + 1, trip.stops.size, trip.arrival),
    )
  }
}
