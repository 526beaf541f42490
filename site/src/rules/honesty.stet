// What each kind of hint tells the player, in terms of timings and not of the search. The claims in
// hint.stet use these words.
import ./deduce { has_choices, is_ruled_out, leaves_open }
import ./hint { Deduction, Hint, Refutation }
import ./progress { Passage, is_passage }
import ./puzzle { Puzzle }
import ./signal { Beat }
import ./trip { Trip }

// The options are such as a player's notes on this puzzle leave.
pub fn are_notes_on(puzzle: Puzzle, options: [List<Beat>]) -> Bool {
  options.size == puzzle.solution.size and has_choices(options)
}

// A hint only deduces from notes that have no mistake, and only corrects a note that has one.
pub spec fn is_honest(hint: Hint, puzzle: Puzzle, options: [List<Beat>]) -> Bool {
  require are_notes_on(puzzle, options)

  junction = hint.junction
  if junction >= options.size { return false }
  is_mistaken = not options[junction].has(puzzle.solution[junction])
  match hint.advice {
    :deduce(it) =>
      leaves_open(options, puzzle.solution) and is_exact_deduction(it, puzzle, options, junction)
    :refute(it) => is_mistaken and is_fair_refutation(it, puzzle, options, junction)
    :restore => is_mistaken and options[junction].size > 1
  }
}

// The trip passes the junction, and parts its open beats into just these two lists.
pub spec fn is_exact_deduction(
  it: Deduction,
  puzzle: Puzzle,
  options: [List<Beat>],
  junction: Size,
) -> Bool {
  require are_notes_on(puzzle, options) and junction < options.size

  trip = puzzle.trips.get(it.trip) else return false
  open = options[junction]
  it.stop < trip.stops.size
    and trip.stops[it.stop].junction == junction
    and it.ruled_out.size > 0
    and (every beat: Beat {
      it.ruled_out.has(beat) == (open.has(beat) and is_ruled_out(trip, options, junction, beat))
    })
    and (every beat: Beat {
      it.left.has(beat) == (open.has(beat) and not it.ruled_out.has(beat))
    })
    and (every passage: Passage {
      it.passages.has(passage) == is_passage(trip, options, it.stop, passage)
    })
}

// The beat is the player's answer, and the trip rules it out, either now or once the rest is known.
spec fn is_fair_refutation(
  it: Refutation,
  puzzle: Puzzle,
  options: [List<Beat>],
  junction: Size,
) -> Bool {
  require are_notes_on(puzzle, options) and junction < options.size

  trip = puzzle.trips.get(it.trip) else return false
  options[junction] == [it.beat]
    and spoils(trip, puzzle.solution, junction, it.beat)
    and it.is_evident == is_evident_from(trip, puzzle.solution, options, junction, it.beat)
}

// No timing with this beat explains the trip, of those that agree with the player's right notes.
pub spec fn is_evident_from(
  trip: Trip,
  solution: [Beat],
  options: [List<Beat>],
  junction: Size,
  beat: Beat,
) -> Bool {
  require options.size == solution.size and junction < options.size

  every timing: List<Beat> {
    if timing.size == solution.size
        and timing[junction] == beat
        and keeps_right_notes(timing, solution, options) {
      not trip.fits(timing)
    }
  }
}

pub spec fn keeps_right_notes(timing: [Beat], solution: [Beat], options: [List<Beat>]) -> Bool {
  require timing.size == solution.size and options.size == solution.size

  every at, starts in options {
    if starts.has(solution[at]) { starts.has(timing[at]) }
  }
}

// With this beat, and the rest of its route right, the trip couldn't have gone as reported.
spec fn spoils(trip: Trip, solution: [Beat], junction: Size, beat: Beat) -> Bool {
  every timing: List<Beat> {
    if timing.size == solution.size
        and (every at in 0..timing.size {
          timing[at] == if at == junction { beat } else { solution[at] }
        }) {
      not trip.fits(timing)
    }
  }
}
