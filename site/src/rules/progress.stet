// How early and how late a courier could be at each point of a trip. The diagram draws this.
import ./deduce { can_ride, can_wait, finds_real_ride, leaves_open }
import ./signal { Beat, all_waits, beat_at, half_cycle }
import ./trip { Stop, Trip }

// For each stop and then the destination, the times at which the courier might get there.
pub data Progress { times: List<List<Int>> }

pub fn Progress.earliest(self) -> List<Int> { @times.filter_map(times => times.min()) }
pub fn Progress.latest(self) -> List<Int> { @times.filter_map(times => times.max()) }

// What the signals allow, whatever the courier says happened after setting off.
pub fn by_signals(trip: Trip, options: [List<Beat>]) -> Progress {
  silent = Trip { ..trip, stops: trip.stops.map(stop => Stop { ..stop, complaint: :nothing }) }
  Progress {
    times: List.filled_by(trip.stops.size + 1, at => reachable_times(silent, options, at)),
  }
}

// What also agrees with the arrival and the complaints. It's none if nothing does.
pub fn by_report(trip: Trip, options: [List<Beat>]) -> Progress? {
  times = List.filled_by(trip.stops.size + 1, at => reported_times(trip, options, at))
  if times.any(it => it.is_empty()) { none } else { Progress { times } }
}

pub fn reachable_times(trip: Trip, options: [List<Beat>], index: Size) -> List<Int> {
  conceivable_times(trip, index)
    .filter(time => can_ride(trip, options, 0, trip.departure + 1, index, time))
}

// These run from a green at every light to the longest wait at every light.
fn conceivable_times(trip: Trip, index: Size) -> List<Int> {
  List.filled_by(half_cycle * index + 1, waited => trip.departure + 1 + index + waited)
}

fn reported_times(trip: Trip, options: [List<Beat>], index: Size) -> List<Int> {
  times = reachable_times(trip, options, index)
  times.filter(time => can_ride(trip, options, index, time, trip.stops.size, trip.arrival))
}

// Unless the player has ruled out the truth, the diagram includes what really happened.
pub proof fn shows_real_ride(trip: Trip, options: [List<Beat>], timing: [Beat], index: Size) {
  require index <= trip.stops.size and leaves_open(options, timing) and trip.fits(timing)
  claim if reported_times(trip, options, index) returns times {
    times.has(trip.time_at(index, timing))
  }

  time = trip.time_at(index, timing)
  prove if conceivable_times(trip, index) returns times {
    times[time - trip.departure - 1 - index] == time and times.has(time)
  }

  finds_real_ride(trip, options, timing, 0, index)
  finds_real_ride(trip, options, timing, index, trip.stops.size)
}

pub data Passage { reached: Int, left: Int }

// Each way that the courier could have got through one stop, and still be telling the truth.
pub fn passages(trip: Trip, options: [List<Beat>], index: Size) -> List<Passage> {
  stop = trip.stops[index]
  onward = reported_times(trip, options, index + 1)
  var found = List<Passage>()
  for reached in reported_times(trip, options, index) {
    for wait in all_waits {
      if not can_wait(stop, options[stop.junction], beat_at(reached), wait) { continue }
      if onward.has(reached + wait + 1) { found.push(Passage { reached, left: reached + wait }) }
    }
  }

  found
}

// How many blocks a courier has covered at `time`, who gets to each stop as in `schedule`.
pub fn distance_at(schedule: [Int], time: F64) -> F64 {
  schedule.sum(reached => (time - F64(reached - 1)).clamp(0.0, 1.0))
}
