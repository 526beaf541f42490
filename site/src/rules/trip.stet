// A courier's report of a trip, and what it means for the signals' timing to explain it.
import ./signal { Beat, Street, Wait, beat_at, wait_for_green }

// A courier who says nothing about a junction may still have waited there.
pub type Complaint = nothing | stopped | waited(beats: Wait)

// A junction on a route. The signal that counts is the one for the street that leads into it.
pub data Stop { junction: Size, street: Street, complaint: Complaint = :nothing }

// A trip begins at a shop one block before its first stop, and ends at another, one block after its
// last.
pub data Trip {
  departure: Size,
  arrival: Size,
  stops: List<Stop>,
  origin: Size = 0,
  destination: Size = 0,
} where never_returns(stops)

// No route passes a junction twice. So each wait depends on a signal of its own, and a search can
// take the stops one by one.
pub fn never_returns(stops: [Stop]) -> Bool {
  every later in 0..stops.size {
    every earlier in 0..later { stops[earlier].junction != stops[later].junction }
  }
}

pub fn Complaint.allows(self, wait: Wait) -> Bool {
  match self {
    :nothing => true
    :stopped => wait > 0
    :waited(beats) => wait == beats
  }
}

pub fn Trip.is_within(self, junction_count: Int) -> Bool {
  @stops.all(stop => stop.junction < junction_count)
}

pub fn Trip.passes(self, junction: Size) -> Bool { @stops.any(stop => stop.junction == junction) }

// Each block takes one beat, so the rest of the trip was spent at red lights.
pub fn Trip.waiting(self) -> Int { @arrival - @departure - (@stops.size + 1) }

// When the courier gets to stop number `index`, if each junction starts on its beat in `timing`.
// The index after the last stop is the destination. No other courier comes into it.
pub fn Trip.time_at(self, index: Size, timing: [Beat]) -> Int {
  require index <= @stops.size and @is_within(timing.size)
  claim @departure + 1 + index <= result <= @departure + 1 + 4 * index

  if index == 0 { return @departure + 1 }
  stop = @stops[index - 1]
  reached = @time_at(index - 1, timing)
  reached + wait_for_green(timing[stop.junction], stop.street, beat_at(reached)) + 1
}

pub fn Trip.schedule(self, timing: [Beat]) -> List<Int> {
  List.filled_by(@stops.size + 1, index => @time_at(index, timing))
}

pub fn Trip.wait_at(self, index: Size, timing: [Beat]) -> Wait {
  require index < @stops.size and @is_within(timing.size)

  // After the wait, the next block takes one beat.
  claim @time_at(index + 1, timing) == @time_at(index, timing) + result + 1

  stop = @stops[index]
  wait_for_green(timing[stop.junction], stop.street, beat_at(@time_at(index, timing)))
}

// Whether the courier would arrive as reported, with cause for every complaint.
pub fn Trip.fits(self, timing: [Beat]) -> Bool {
  if not @is_within(timing.size) { return false }
  for index, stop in @stops {
    if not stop.complaint.allows(@wait_at(index, timing)) { return false }
  }

  @time_at(@stops.size, timing) == @arrival
}

pub spec fn is_same_ride(a: Trip, b: Trip) -> Bool {
  a.departure == b.departure and a.stops.size == b.stops.size and every at in 0..a.stops.size {
    a.stops[at].junction == b.stops[at].junction and a.stops[at].street == b.stops[at].street
  }
}

pub proof fn complaints_take_no_time(a: Trip, b: Trip, timing: [Beat], last: Size) {
  require is_same_ride(a, b) and b.is_within(timing.size) and last <= a.stops.size
  claim a.is_within(timing.size)
  claim every at in 0..=last { a.time_at(at, timing) == b.time_at(at, timing) }

  if last > 0 { complaints_take_no_time(a, b, timing, last - 1) }
}
