// How early and how late a courier could be at each point of a trip. The diagram draws this.
import ./deduce {
  can_ride, can_wait, could_be, could_reach, finds_real_ride, first_timing, has_choices,
  leaves_open, steered,
}
import ./signal { Beat, all_waits, beat_at, half_cycle }
import ./trip { Stop, Trip, complaints_take_no_time, is_same_ride }

part proofs/progress

// Some open timing gets the courier to stop number `index` at `time`.
pub spec fn is_allowed(trip: Trip, options: [List<Beat>], index: Size, time: Int) -> Bool {
  require index <= trip.stops.size and trip.is_within(options.size)

  any timing: List<Beat> {
    leaves_open(options, timing) and trip.time_at(index, timing) == time
  }
}

// One does so with cause for each complaint on the way there.
pub spec fn is_reachable(trip: Trip, options: [List<Beat>], index: Size, time: Int) -> Bool {
  require index <= trip.stops.size and trip.is_within(options.size)

  any timing: List<Beat> {
    could_reach(trip, options, timing, index) and trip.time_at(index, timing) == time
  }
}

// One does so, and explains the whole report.
pub spec fn is_reported(trip: Trip, options: [List<Beat>], index: Size, time: Int) -> Bool {
  require index <= trip.stops.size and trip.is_within(options.size)

  any timing: List<Beat> {
    could_be(trip, options, timing) and trip.time_at(index, timing) == time
  }
}

// For each stop and then the destination, the times at which the courier might get there.
pub data Progress { times: List<List<Int>> }

pub spec fn Progress.is_unbroken(self) -> Bool {
  every times in @times { times.size > 0 }
}

pub fn Progress.earliest(self) -> List<Int> {
  claim if @is_unbroken() {
    result.size == @times.size and every at, times in @times {
      times.has(result[at]) and every time in times { result[at] <= time }
    }
  }

  @times.filter_map(times => times.min())
}

pub fn Progress.latest(self) -> List<Int> {
  claim if @is_unbroken() {
    result.size == @times.size and every at, times in @times {
      times.has(result[at]) and every time in times { result[at] >= time }
    }
  }

  @times.filter_map(times => times.max())
}

// What the signals allow, whatever the courier says happened after setting off.
pub fn by_signals(trip: Trip, options: [List<Beat>]) -> Progress {
  require trip.is_within(options.size)
  claim result.times.size == trip.stops.size + 1
  claim if has_choices(options) { result.is_unbroken() }
  claim if has_choices(options) {
    every at, times in result.times {
      every time: Int { times.has(time) == is_allowed(trip, options, at, time) }
    }
  }

  silent = Trip { ..trip, stops: trip.stops.map(stop => Stop { ..stop, complaint: :nothing }) }
  prove every at in 0..=trip.stops.size {
    every time: Int {
      is_reachable(silent, options, at, time) == is_allowed(trip, options, at, time)
    }
  } by {
    silence_allows_any_timing(trip, silent, options, at)
  }

  prove if has_choices(options) {
    every at in 0..=trip.stops.size {
      is_allowed(trip, options, at, trip.time_at(at, first_timing(options)))
    }
  }

  Progress {
    times: List.filled_by(trip.stops.size + 1, at => reachable_times(silent, options, at)),
  }
}

// What also agrees with the arrival and the complaints. It's none if nothing does.
pub fn by_report(trip: Trip, options: [List<Beat>]) -> Progress? {
  require trip.is_within(options.size)
  claim if has_choices(options) {
    (result is not none) == any timing: List<Beat> { could_be(trip, options, timing) }
  }

  claim if result is some(band) {
    band.times.size == trip.stops.size + 1 and band.is_unbroken()
  }

  claim if has_choices(options) and result is some(band) {
    every at, times in band.times {
      every time: Int { times.has(time) == is_reported(trip, options, at, time) }
    }
  }

  times = List.filled_by(trip.stops.size + 1, at => reported_times(trip, options, at))
  prove every timing: List<Beat> {
    if has_choices(options) and could_be(trip, options, timing) {
      every at in 0..=trip.stops.size { times[at].has(trip.time_at(at, timing)) }
    }
  }

  if times.any(it => it.is_empty()) { none } else { Progress { times } }
}

pub fn reachable_times(trip: Trip, options: [List<Beat>], index: Size) -> List<Int> {
  require index <= trip.stops.size and trip.is_within(options.size)
  claim if has_choices(options) {
    every time: Int { result.has(time) == is_reachable(trip, options, index, time) }
  }

  conceivable = conceivable_times(trip, index)
  prove every time in conceivable {
    if has_choices(options) {
      can_ride(trip, options, 0, trip.departure + 1, index, time)
        == is_reachable(trip, options, index, time)
    }
  } by {
    reach_is_exact(trip, options, index, time)
  }

  conceivable.filter(time => can_ride(trip, options, 0, trip.departure + 1, index, time))
}

// These run from a green at every light to the longest wait at every light.
fn conceivable_times(trip: Trip, index: Size) -> List<Int> {
  spec soonest = trip.departure + 1 + index
  claim every time: Int { result.has(time) == (soonest <= time <= soonest + 3 * index) }

  times = List.filled_by(half_cycle * index + 1, waited => trip.departure + 1 + index + waited)
  prove every time in soonest..=soonest + 3 * index { times[time - soonest] == time }
  times
}

fn reported_times(trip: Trip, options: [List<Beat>], index: Size) -> List<Int> {
  require index <= trip.stops.size and trip.is_within(options.size)
  claim if has_choices(options) {
    every time: Int { result.has(time) == is_reported(trip, options, index, time) }
  }

  prove every time: Int {
    is_reported(trip, options, index, time)
      == (is_reachable(trip, options, index, time)
        and can_ride(trip, options, index, time, trip.stops.size, trip.arrival))
  } by {
    report_is_exact(trip, options, index, time)
  }

  times = reachable_times(trip, options, index)
  times.filter(time => can_ride(trip, options, index, time, trip.stops.size, trip.arrival))
}

pub data Passage { reached: Int, left: Int }

// Some open timing explains the report, and has the courier stand at that stop for just that long.
pub spec fn is_passage(trip: Trip, options: [List<Beat>], index: Size, passage: Passage) -> Bool {
  require index < trip.stops.size and trip.is_within(options.size)

  any timing: List<Beat> {
    could_be(trip, options, timing)
      and trip.time_at(index, timing) == passage.reached
      and trip.time_at(index + 1, timing) == passage.left + 1
  }
}

// Each way that the courier could have got through one stop, and still be telling the truth.
pub fn passages(trip: Trip, options: [List<Beat>], index: Size) -> List<Passage> {
  require index < trip.stops.size and trip.is_within(options.size)
  claim every passage: Passage {
    if has_choices(options) {
      result.has(passage) == is_passage(trip, options, index, passage)
    }
  } by {
    passage_is_exact(trip, options, index, passage)
  }

  stop = trip.stops[index]
  onward = reported_times(trip, options, index + 1)
  var found = List<Passage>()
  times = reported_times(trip, options, index)
  for at, reached in times {
    invariant every passage: Passage {
      found.has(passage)
        == (times[..at].has(passage.reached)
          and can_pass(stop, options[stop.junction], passage)
          and onward.has(passage.left + 1))
    }

    spec before = found
    for tried, wait in all_waits {
      invariant every passage: Passage {
        found.has(passage)
          == (before.has(passage)
            or (passage.reached == reached
              and passage.left < reached + tried
              and can_pass(stop, options[stop.junction], passage)
              and onward.has(passage.left + 1)))
      }

      if not can_wait(stop, options[stop.junction], beat_at(reached), wait) { continue }
      if onward.has(reached + wait + 1) { found.push(Passage { reached, left: reached + wait }) }
    }
  }

  found
}

// How many blocks a courier has covered at `time`, who gets to each stop as in `schedule`.
pub fn distance_at(schedule: [Int], time: F64) -> F64 {
  schedule.sum(reached => (time - F64(reached - 1)).clamp(0.0, 1.0))
}
