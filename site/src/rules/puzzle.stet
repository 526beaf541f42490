// Makes a puzzle: a hidden timing, and enough trips to deduce it.
import random { Rng }
import ./deduce { count_open, is_inside, is_stuck, leaves_open, narrow, settle }
import ./hard {
  drop_spares, gives_light_away, is_half_waiting, is_hard, keeps_lights_back, takes_three_rounds,
}
import ./level { Level }
import ./note { Note }
import ./signal { Beat, Wait, all_beats, cycle }
import ./town { District, Route }
import ./trip { Complaint, Trip, complaints_take_no_time, is_same_ride }

// Everyone sets off within two cycles, so that they're on the streets together.
const departure_span = 2 * cycle
const auditions = 4
const chance_of_exact_complaint = 0.6

pub type Puzzle {
  pub readonly district: District,
  pub readonly trips: List<Trip>,
  pub readonly solution: List<Beat>,
}
  claim @solution.size == @district.junction_count()
  claim every trip in @trips {
    @district.follows_streets(trip.origin, trip.stops, trip.destination)
  }
  // Every courier tells the truth.
  claim explains(@solution, @trips)
  claim is_only_timing(@solution, @trips)
  claim needs_no_guess(@solution, @trips)

pub fn explains(timing: [Beat], trips: [Trip]) -> Bool { trips.all(trip => trip.fits(timing)) }

// No other timing explains all the trips.
pub spec fn is_only_timing(solution: [Beat], trips: [Trip]) -> Bool {
  every timing: List<Beat> {
    if timing.size == solution.size and explains(timing, trips) { timing == solution }
  }
}

// Until only the solution is left, some one trip rules out another beat.
pub spec fn needs_no_guess(solution: [Beat], trips: [Trip]) -> Bool {
  every options: List<List<Beat>> {
    if options.size == solution.size and is_stuck(trips, options) {
      every at, starts in options {
        every start in starts { start == solution[at] }
      }
    }
  }
}

// A district, a number and a level always give the same puzzle. Saved games and links depend on
// that.
pub fn Puzzle.new(district: District, number: Int, level: Level = :normal) -> Puzzle {
  claim result.district == district
  claim if level == :hard { is_hard(result.trips, result.solution) }

  var rng = random.stream(number, Int(district))
  normal_solution = random_timing(district, edit rng)
  match level {
    :normal => add_trips(district, :normal, normal_solution, edit rng)
    :hard => hard_puzzle(district, normal_solution, edit rng)
  }
}

pub proof fn levels_differ(district: District, number: Int) {
  claim if Puzzle(district, number, level: :normal) returns normal
      and Puzzle(district, number, level: :hard) returns hard {
    hard.solution != normal.solution
  }
}

fn random_timing(district: District, edit rng: Rng) -> List<Beat> {
  List.filled_by(district.junction_count(), _ => rng.below(cycle))
}

// Most tries pass in the larger districts, and about one in six in the Old Town.
fn hard_puzzle(district: District, normal_solution: [Beat], edit rng: Rng) -> Puzzle {
  claim result.district == district and result.solution != normal_solution
  claim is_hard(result.trips, result.solution)

  loop {
    solution = random_timing(district, edit rng)
    if solution == normal_solution { continue }
    var trips = add_trips(district, :hard, solution, edit rng).trips
    drop_spares(edit trips, solution)
    if is_half_waiting(trips) and takes_three_rounds(trips, solution) {
      return Puzzle { district, trips, solution }
    }
  }
}

// Adds trips until every signal is fixed.
fn add_trips(district: District, level: Level, take solution: List<Beat>, edit rng: Rng) -> Puzzle {
  require solution.size == district.junction_count()
  claim result.district == district and result.solution == solution
  claim if level == :hard {
    every trip in result.trips { keeps_lights_back(trip, solution.size) }
  }

  var trips = List<Trip>(), options = List.filled(solution.size, all_beats)
  while not options.all(starts => starts.size == 1) {
    // Any timing that explains the trips stays open, so once one is left, it's the only one.
    invariant options.size == solution.size and explains(solution, trips)
    invariant every trip in trips {
      district.follows_streets(trip.origin, trip.stops, trip.destination)
    }

    invariant every timing: List<Beat> {
      if timing.size == solution.size and explains(timing, trips) { leaves_open(options, timing) }
    }

    invariant every stuck: List<List<Beat>> {
      if stuck.size == solution.size and is_stuck(trips, stuck) { is_inside(stuck, options) }
    }

    trip = telling_trip(district, level, solution, options, edit rng) else continue

    // The order of the reports mustn't give away the order in which to read them.
    trips.insert(rng.below(trips.size + 1), trip)
    settle(trips, edit options)
  }

  prove leaves_open(options, solution)
  Puzzle { district, trips, solution }
}

// The notes leave just this timing.
pub spec fn spells_out(notes: [Note], timing: [Beat]) -> Bool {
  notes.size == timing.size and every at, note in notes { note.allows_only(timing[at]) }
}

pub fn Puzzle.is_solved_by(self, notes: [Note]) -> Bool {
  // The player wins by explaining every trip, and no answer that does so is turned away.
  claim result == any timing: List<Beat> {
    timing.size == @district.junction_count()
      and spells_out(notes, timing)
      and explains(timing, @trips)
  }

  claim result == spells_out(notes, @solution)

  notes.size == @solution.size and every at, note in notes { note.answer() == @solution[at] }
}

// Of a few random trips, the one that rules out the most. It's none if they rule out nothing.
fn telling_trip(
  district: District,
  level: Level,
  solution: [Beat],
  options: [List<Beat>],
  edit rng: Rng,
) -> Trip? {
  claim if result is some(trip) {
    trip.fits(solution) and district.follows_streets(trip.origin, trip.stops, trip.destination)
  }

  claim if level == :hard and result is some(trip) { keeps_lights_back(trip, solution.size) }

  var best: Trip? = none, fewest_left = count_open(options)
  for _ in 0..auditions {
    trip = random_trip(district, solution, edit rng)

    // A trip past a single light leaves little to deduce, so only beginners get them.
    if trip.stops.size == 1 and district != :village { continue }
    var left: List<List<Beat>> = copy options
    narrow(trip, edit left)
    if count_open(left) >= fewest_left { continue }
    if level == :hard and gives_light_away(trip, solution.size) { continue }
    (best, fewest_left) = (trip, count_open(left))
  }

  best
}

fn random_trip(district: District, solution: [Beat], edit rng: Rng) -> Trip {
  claim result.fits(solution)
  claim district.follows_streets(result.origin, result.stops, result.destination)

  Route { origin, stops, destination } = district.random_route(edit rng)
  silent = Trip { departure: rng.below(departure_span), arrival: 0, stops, origin, destination }
  var trip = Trip { ..silent, arrival: silent.time_at(stops.size, solution) }
  for index in 0..stops.size {
    // Only the complaints change.
    invariant is_same_ride(trip, silent) and trip.arrival == silent.time_at(stops.size, solution)

    // Each is true of the silent ride.
    invariant every at in 0..index {
      trip.stops[at].complaint.allows(silent.wait_at(at, solution))
    }

    trip.stops[index].complaint =
      grumble(silent.wait_at(index, solution), district.candor, edit rng)
  }

  proof complaints_take_no_time(trip, silent, solution, stops.size)
  trip
}

fn grumble(wait: Wait, candor: F64, edit rng: Rng) -> Complaint {
  claim result.allows(wait)

  if wait == 0 or not rng.chance(candor) { return :nothing }
  if rng.chance(chance_of_exact_complaint) { :waited(wait) } else { :stopped }
}
