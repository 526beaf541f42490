// Generated trips past one to five lights, as in the puzzles, and a model that tries every timing
// of those lights. The model ticks a clock, and shares no code with the rules.
import ./signal { Beat, Street, all_beats }
import ./trip { Complaint, Stop, Trip }

// The town has a junction to spare, so that there's always one off the route.
const junction_count = 6

pub type Length = Int where 1 <= it <= 5
pub type Junction = Int where 0 <= it < junction_count
pub type Talk = silent | vague | exact

// What the player has written. The notes may leave out the truth.
pub type Scribble = blank | right | guess(Beat) | among(Beat, List<Beat>) | near(List<Beat>)

pub data Corner { street: Street, truth: Beat, talk: Talk, scribble: Scribble }
pub data Sample { departure: u8, length: Length, first: Junction, corners: [Corner; 5] }

// When the courier reaches each junction, and then the destination.
fn ticked_times(departure: Int, streets: [Street], starts: [Beat]) -> List<Int> {
  var times: List<Int> = [departure + 1], clock = departure + 1
  for at, street in streets {
    across = [starts[at], (starts[at] + 1) % 6, (starts[at] + 2) % 6]
    while across.has(clock % 6) != (street == :east_west) { clock += 1 }
    clock += 1
    times.push(clock)
  }

  times
}

// A stop's number differs from its junction's, so that mixing them up shows.
fn Sample.junction(self, stop: Size) -> Size { (@first - stop).floor_mod(junction_count) }

pub fn Sample.trip(self) -> Trip {
  corners = @corners[..@length]
  times = ticked_times(@departure, corners.map(it => it.street), corners.map(it => it.truth))
  var stops = List<Stop>()
  for at, corner in corners {
    wait = times[at + 1] - times[at] - 1
    complaint: Complaint = match corner.talk {
      :vague if wait > 0 => :stopped
      :exact if wait > 0 => :waited(wait)
      else => :nothing
    }

    stops.push(Stop { junction: @junction(at), street: corner.street, complaint })
  }

  Trip { departure: @departure, arrival: times[@length], stops }
}

pub fn Sample.options(self) -> List<List<Beat>> {
  var options = List.filled(junction_count, all_beats)
  for at, corner in @corners {
    options[@junction(at)] = all_beats.filter(beat => match corner.scribble {
      :blank => true
      :right => beat == corner.truth
      :guess(guess) => beat == guess
      :among(guess, others) => beat == guess or others.has(beat)
      :near(crossed_out) => beat == corner.truth or not crossed_out.has(beat)
    })
  }

  options
}

// `first_slip` is the first stop at which the courier has no cause for their complaint.
pub data Ride { timing: List<Beat>, times: List<Int>, first_slip: Size?, is_as_reported: Bool }

pub fn every_ride(trip: Trip, options: [List<Beat>]) -> List<Ride> {
  var timings: List<List<Beat>> = [options.map(starts => starts[0])]
  for stop in trip.stops {
    timings = timings.flat_map(timing => options[stop.junction].map(start => {
      var changed = timing
      changed[stop.junction] = start
      changed
    }))
  }

  timings.map(timing => ride(trip, timing))
}

fn ride(trip: Trip, timing: List<Beat>) -> Ride {
  starts = trip.stops.map(stop => timing[stop.junction])
  times = ticked_times(trip.departure, trip.stops.map(stop => stop.street), starts)
  var first_slip: Size? = none
  for at, stop in reverse trip.stops {
    wait = times[at + 1] - times[at] - 1
    if stop.complaint == :stopped and wait == 0 { first_slip = at }
    if stop.complaint is :waited(beats) and beats != wait { first_slip = at }
  }

  is_as_reported = first_slip is none and times.last() == trip.arrival
  Ride { timing, times, first_slip, is_as_reported }
}
