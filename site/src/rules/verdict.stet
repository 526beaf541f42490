// How a report stands with the player's notes.
import ./deduce {
  could_be, could_reach, first_timing, has_choices, is_possible, is_spent,
  later_signals_dont_matter, leaves_open, rules_out,
}
import ./progress { by_signals, is_allowed, is_reachable, reachable_times }
import ./signal { Beat }
import ./trip { Trip }

part proofs/verdict

// `mismatch` is for an arrival between the earliest and the latest that still can't happen.
pub type Clash = too_early(latest: Int) | too_late(earliest: Int) | complaint(stop: Size) | mismatch

// A report that's `telling` is still possible, and rules out a beat that the notes allow.
pub type Verdict = open | telling | explained | clash(Clash)

// Some open timing gives the courier cause for every complaint before stop number `index`.
spec fn gets_to(trip: Trip, options: [List<Beat>], index: Size) -> Bool {
  require index <= trip.stops.size

  any timing: List<Beat> { could_reach(trip, options, timing, index) }
}

// What each reason tells the player.
spec fn Clash.is_true_of(self, trip: Trip, options: [List<Beat>]) -> Bool {
  require trip.is_within(options.size)

  end = trip.stops.size
  match self {
    :too_early(latest) => latest < trip.arrival
      and is_allowed(trip, options, end, latest)
      and every timing: List<Beat> {
        if leaves_open(options, timing) { trip.time_at(end, timing) <= latest }
      }
    :too_late(earliest) => earliest > trip.arrival
      and is_allowed(trip, options, end, earliest)
      and every timing: List<Beat> {
        if leaves_open(options, timing) { trip.time_at(end, timing) >= earliest }
      }
    :complaint(stop) => stop < end
      and trip.stops[stop].complaint != :nothing
      and gets_to(trip, options, stop)
      and not gets_to(trip, options, stop + 1)
    :mismatch => gets_to(trip, options, end)
      and (any time: Int {
        time <= trip.arrival and is_allowed(trip, options, end, time)
      })
      and (any time: Int {
        time >= trip.arrival and is_allowed(trip, options, end, time)
      })
  }
}

pub fn judge(trip: Trip, options: [List<Beat>]) -> Verdict {
  require trip.is_within(options.size)
  spec has_ride = any timing: List<Beat> { could_be(trip, options, timing) }
  spec is_filled_in = every stop in trip.stops { options[stop.junction].size == 1 }
  claim if has_choices(options) {
    match result {
      :open => has_ride and not is_filled_in and is_spent(trip, options)
      :telling => has_ride and not is_filled_in and not is_spent(trip, options)
      :explained => has_ride and is_filled_in
      :clash(clash) => not has_ride and clash.is_true_of(trip, options)
    }
  }

  // Right notes are never called wrong, and nothing written elsewhere can undo an explained trip.
  claim every timing: List<Beat> {
    if could_be(trip, options, timing) { result is not :clash(_) }
  }

  claim every timing: List<Beat> {
    if result == :explained and leaves_open(options, timing) { trip.fits(timing) }
  }

  if not is_possible(trip, options) { return :clash(find_clash(trip, options)) }
  prove every timing: List<Beat> {
    if is_filled_in and could_be(trip, options, timing) {
      every other: List<Beat> {
        if leaves_open(options, other) { trip.fits(other) }
      }
    }
  } by {
    one_ride_is_left(trip, options, timing)
  }

  if trip.stops.all(stop => options[stop.junction].size == 1) { return :explained }
  if has_more_to_tell(trip, options) { :telling } else { :open }
}

fn has_more_to_tell(trip: Trip, options: [List<Beat>]) -> Bool {
  require trip.is_within(options.size)
  claim if has_choices(options) { result == not is_spent(trip, options) }

  trip.stops.any(
    stop => options[stop.junction].any(start => rules_out(trip, options, stop.junction, start))
  )
}

fn find_clash(trip: Trip, options: [List<Beat>]) -> Clash {
  require trip.is_within(options.size)
  claim if has_choices(options) { result.is_true_of(trip, options) }

  prove if has_choices(options) { could_reach(trip, options, first_timing(options), 0) }
  for index in 0..trip.stops.size {
    invariant if has_choices(options) { gets_to(trip, options, index) }

    proof only_complaints_block(trip, options, index)
    if reachable_times(trip, options, index + 1).is_empty() { return :complaint(index) }
  }

  arrivals = by_signals(trip, options).times[trip.stops.size]
  prove every timing: List<Beat> {
    if leaves_open(options, timing) { arrivals.has(trip.time_at(trip.stops.size, timing)) }
  }

  if arrivals.max() is some(latest) and latest < trip.arrival { return :too_early(latest) }
  if arrivals.min() is some(earliest) and earliest > trip.arrival { return :too_late(earliest) }
  :mismatch
}
