part of verdict

// Once a route is filled in, the open timings all give the same ride.
proof fn one_ride_is_left(trip: Trip, options: [List<Beat>], a: [Beat]) {
  require could_be(trip, options, a)
  require every stop in trip.stops { options[stop.junction].size == 1 }
  claim every b: List<Beat> {
    if leaves_open(options, b) { trip.fits(b) }
  } by {
    later_signals_dont_matter(trip, a, b, trip.stops.size)
  }
}

// A courier who gets to one stop gets to the next, unless they complained of it.
proof fn only_complaints_block(trip: Trip, options: [List<Beat>], index: Size) {
  require index < trip.stops.size and trip.is_within(options.size)
  claim gets_to(trip, options, index + 1)
    == any time: Int { is_reachable(trip, options, index + 1, time) }
  claim if gets_to(trip, options, index) and trip.stops[index].complaint == :nothing {
    gets_to(trip, options, index + 1)
  }

  prove every timing: List<Beat> {
    if could_reach(trip, options, timing, index + 1) {
      is_reachable(trip, options, index + 1, trip.time_at(index + 1, timing))
    }
  }

  prove every timing: List<Beat> {
    if could_reach(trip, options, timing, index) and trip.stops[index].complaint == :nothing {
      could_reach(trip, options, timing, index + 1)
    }
  }
}
