// Generated trips through three junctions, and a model that tries all 216 of their timings. The
// model ticks a clock, and shares no code with the rules.
import ./signal { Beat, Street, all_beats }
import ./trip { Complaint, Stop, Trip }

pub data Corner { street: Street, start: Beat, crossed_out: List<Beat>, talk: Talk }
pub type Talk = silent | vague | exact
pub data Sample { departure: u8, truth: (Beat, Beat, Beat), corners: (Corner, Corner, Corner) }

// When the courier reaches each junction, and then the destination.
pub fn ticked_times(departure: Int, streets: [Street], timing: [Beat]) -> List<Int> {
  var times: List<Int> = [departure + 1], clock = departure + 1
  for at, street in streets {
    across = [timing[at], (timing[at] + 1) % 6, (timing[at] + 2) % 6]
    while across.has(clock % 6) != (street == :east_west) { clock += 1 }
    clock += 1
    times.push(clock)
  }

  times
}

fn Sample.corner_list(self) -> List<Corner> { [@corners.0, @corners.1, @corners.2] }

pub fn Sample.trip(self) -> Trip {
  corners = @corner_list()
  times = ticked_times(@departure, corners.map(it => it.street), [@truth.0, @truth.1, @truth.2])
  var stops = List<Stop>()
  for at, corner in corners {
    wait = times[at + 1] - times[at] - 1
    complaint: Complaint = match corner.talk {
      :vague if wait > 0 => :stopped
      :exact if wait > 0 => :waited(wait)
      else => :nothing
    }

    stops.push(Stop { junction: at, street: corner.street, complaint })
  }

  Trip { departure: @departure, arrival: times[3], stops }
}

// These are a player's notes, so they may leave out the truth.
pub fn Sample.options(self) -> List<List<Beat>> {
  @corner_list()
    .map(it => all_beats.filter(beat => beat == it.start or not it.crossed_out.has(beat)))
}

pub data Ride { timing: List<Beat>, times: List<Int>, is_as_reported: Bool }

pub fn every_ride(trip: Trip, options: [List<Beat>]) -> List<Ride> {
  var rides = List<Ride>()
  for a in options[0] {
    for b in options[1] {
      for c in options[2] { rides.push(ride(trip, [a, b, c])) }
    }
  }

  rides
}

fn ride(trip: Trip, timing: List<Beat>) -> Ride {
  times = ticked_times(trip.departure, trip.stops.map(stop => stop.street), timing)
  var is_as_reported = times[3] == trip.arrival
  for at, stop in trip.stops {
    wait = times[at + 1] - times[at] - 1
    if stop.complaint == :stopped and wait == 0 { is_as_reported = false }
    if stop.complaint is :waited(beats) and beats != wait { is_as_reported = false }
  }

  Ride { timing, times, is_as_reported }
}
