import ./helpers { Ride, Sample, every_ride }
import ./trip { Complaint, Stop }

// The courier gets to the only light on 1, so it has to start on 3.
fn judge_starts(starts: List<Beat>, complaint: Complaint = :nothing) -> Verdict {
  stop = Stop { junction: 0, street: :east_west, complaint }
  judge(Trip { departure: 0, arrival: 4, stops: [stop] }, [starts])
}

expect judge_starts([3]) == :explained
expect judge_starts([2, 3]) == :telling
expect judge_starts([1, 2]) == :clash(:too_early(3))
expect judge_starts([4]) == :clash(:too_late(5))
expect judge_starts([2, 4]) == :clash(:mismatch)
expect judge_starts([0], complaint: :stopped) == :clash(:complaint(0))

fn beats_used(trip: Trip, rides: [Ride]) -> Set<(Size, Beat)> {
  Set.of(rides.flat_map(ride => trip.stops.map(it => (it.junction, ride.timing[it.junction]))))
}

fn modeled_verdict(trip: Trip, rides: [Ride]) -> Verdict {
  if rides.any(ride => ride.is_as_reported) {
    if rides.size == 1 { return :explained }

    // A beat that some ride uses, and no ride that matches the report does, can be crossed out.
    used = beats_used(trip, rides.filter(ride => ride.is_as_reported))
    return if used.size < beats_used(trip, rides).size { :telling } else { :open }
  }

  // The complaint to blame is the one at which the last of the rides goes wrong.
  slips = rides.filter_map(ride => ride.first_slip)
  if slips.size == rides.size and slips.max() is some(stop) { return :clash(:complaint(stop)) }

  arrivals = rides.map(ride => ride.times[trip.stops.size]).sorted()
  (earliest, latest) = (arrivals[0], arrivals[arrivals.size - 1])
  if latest < trip.arrival { return :clash(:too_early(latest)) }
  if earliest > trip.arrival { return :clash(:too_late(earliest)) }
  :clash(:mismatch)
}

test "a report's mark and its reason are those that trying every timing gives" (sample: Sample) {
  (trip, options) = (sample.trip(), sample.options())
  match modeled_verdict(trip, every_ride(trip, options)) {
    // Each kind has its own expect, so that the summary tells if no sample reached one.
    :open => expect judge(trip, options) == :open
    :telling => expect judge(trip, options) == :telling
    :explained => expect judge(trip, options) == :explained
    :clash(:too_early(latest)) => expect judge(trip, options) == :clash(:too_early(latest))
    :clash(:too_late(earliest)) => expect judge(trip, options) == :clash(:too_late(earliest))
    :clash(:complaint(stop)) => expect judge(trip, options) == :clash(:complaint(stop))
    :clash(:mismatch) => expect judge(trip, options) == :clash(:mismatch)
  }
}
