// What makes a puzzle's trips Hard. Each rule has a definition, and then the code that meets it.
import ./deduce { has_choices, is_ruled_out, is_stuck, leaves_open, rules_out, settle }
import ./puzzle { explains, is_only_timing, needs_no_guess }
import ./signal { Beat, all_beats }
import ./trip { Trip }

pub spec fn is_hard(trips: [Trip], solution: [Beat]) -> Bool {
  (every trip in trips { keeps_lights_back(trip, solution.size) })
    and (every at in 0..trips.size { is_needed(trips, at, solution) })
    and outlasts_two_rounds(trips, solution)
    and 2 * trips.count(trip => trip.arrival - trip.departure > trip.stops.size + 1) >= trips.size
}

// Read alone with blank notes, the trip leaves at least two beats at every junction on its route.
pub spec fn keeps_lights_back(trip: Trip, junction_count: Size) -> Bool {
  blank = List.filled(junction_count, all_beats)
  trip.is_within(junction_count) and every stop in trip.stops {
    all_beats.count(start => not is_ruled_out(trip, blank, stop.junction, start)) >= 2
  }
}

pub fn gives_light_away(trip: Trip, junction_count: Size) -> Bool {
  require trip.is_within(junction_count)
  claim result == not keeps_lights_back(trip, junction_count)

  blank = List.filled(junction_count, all_beats)
  trip.stops.any(stop => beats_left(trip, blank, stop.junction) < 2)
}

fn beats_left(trip: Trip, options: [List<Beat>], junction: Size) -> Int {
  require trip.is_within(options.size) and junction < options.size
  claim if has_choices(options) {
    result == all_beats.count(start => not is_ruled_out(trip, options, junction, start))
  }

  all_beats.count(start => not rules_out(trip, options, junction, start))
}

// Without that trip, a player who reads the rest one at a time gets stuck short of the solution.
pub spec fn is_needed(trips: [Trip], at: Size, solution: [Beat]) -> Bool {
  require at < trips.size

  not needs_no_guess(solution, trips[..at] + trips[at + 1..])
}

// Dropping a trip never makes another one spare, so one pass is enough.
pub fn drop_spares(edit trips: List<Trip>, solution: [Beat]) {
  require explains(solution, trips)
  proved require is_only_timing(solution, trips) and needs_no_guess(solution, trips)
  claim is_only_timing(solution, trips) and needs_no_guess(solution, trips)
  claim every trip in trips { (old trips).has(trip) }
  claim every at in 0..trips.size { is_needed(trips, at, solution) }

  var at: Size = 0
  while at < trips.size {
    rest = trips[..at] + trips[at + 1..]
    if fixes_every_light(rest, solution) { trips = rest } else { at += 1 }
  }
}

fn fixes_every_light(trips: [Trip], solution: [Beat]) -> Bool {
  require explains(solution, trips)
  claim result == needs_no_guess(solution, trips)
  claim if result { is_only_timing(solution, trips) }

  var options = List.filled(solution.size, all_beats)
  settle(trips, edit options)
  prove leaves_open(options, solution) and has_choices(options)
  prove is_stuck(trips, options)
  prove if needs_no_guess(solution, trips) {
    every at, starts in options {
      every start in starts { start == solution[at] }
    }
  }

  not has_wrong_beat(options, solution)
}

fn has_wrong_beat(options: [List<Beat>], solution: [Beat]) -> Bool {
  require options.size == solution.size

  not every at, starts in options { starts.all(start => start == solution[at]) }
}

// A round reads each trip against the notes as they stood, and crosses out all that they rule out.
spec fn is_round(trips: [Trip], before: [List<Beat>], after: [List<Beat>]) -> Bool {
  after.size == before.size and every at in 0..before.size {
    every start: Beat {
      after[at].has(start)
        == (before[at].has(start) and every trip in trips {
          not (trip.stops.any(stop => stop.junction == at)
            and is_ruled_out(trip, before, at, start))
        })
    }
  }
}

// Two rounds from blank notes still leave a wrong beat.
pub spec fn outlasts_two_rounds(trips: [Trip], solution: [Beat]) -> Bool {
  any first: List<List<Beat>>, second: List<List<Beat>> {
    is_round(trips, List.filled(solution.size, all_beats), first)
      and is_round(trips, first, second)
      and any at, starts in second { starts.any(start => start != solution[at]) }
  }
}

pub fn takes_three_rounds(trips: [Trip], solution: [Beat]) -> Bool {
  require explains(solution, trips)
  claim if result { outlasts_two_rounds(trips, solution) }

  first = after_round(trips, List.filled(solution.size, all_beats))
  prove leaves_open(first, solution) and has_choices(first)
  has_wrong_beat(after_round(trips, first), solution)
}

fn after_round(trips: [Trip], options: [List<Beat>]) -> List<List<Beat>> {
  require trips.all(trip => trip.is_within(options.size))
  claim result.size == options.size
  claim if has_choices(options) { is_round(trips, options, result) }

  List.filled_by(
    options.size,
    at => options[at].filter(
      start => not trips.any(trip => trip.passes(at) and rules_out(trip, options, at, start))
    ),
  )
}

pub fn is_half_waiting(trips: [Trip]) -> Bool {
  2 * trips.count(trip => trip.waiting() > 0) >= trips.size
}
