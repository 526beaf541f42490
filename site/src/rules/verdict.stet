// How a report stands with the player's notes.
import ./deduce { is_possible }
import ./progress { by_signals, reachable_times }
import ./signal { Beat }
import ./trip { Trip }

// `mismatch` is for an arrival between the earliest and the latest that still can't happen.
pub type Clash = too_early(latest: Int) | too_late(earliest: Int) | complaint(stop: Size) | mismatch
pub type Verdict = open | explained | clash(Clash)

pub fn judge(trip: Trip, options: [List<Beat>]) -> Verdict {
  if not is_possible(trip, options) { return :clash(find_clash(trip, options)) }
  if trip.stops.all(stop => options[stop.junction].size == 1) { :explained } else { :open }
}

fn find_clash(trip: Trip, options: [List<Beat>]) -> Clash {
  for index in 0..trip.stops.size {
    if reachable_times(trip, options, index + 1).is_empty() { return :complaint(index) }
  }

  arrivals = by_signals(trip, options).times[trip.stops.size]
  if arrivals.max() is some(latest) and latest < trip.arrival { return :too_early(latest) }
  if arrivals.min() is some(earliest) and earliest > trip.arrival { return :too_late(earliest) }
  :mismatch
}
