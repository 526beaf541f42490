// Finds the trip that rules out a timing. A mistake comes first, since nothing sound follows from
// it.
import ./deduce { is_ruled_out, is_spent, is_stuck, leaves_open, rules_out, tries }
import ./honesty { are_notes_on, is_evident_from, is_exact_deduction, is_honest, keeps_right_notes }
import ./note { Change, Note, options_of }
import ./progress { Passage, passages }
import ./puzzle { Puzzle, spells_out }
import ./signal { Beat, all_beats }

part proofs/hint

pub data Deduction {
  trip: Size,
  stop: Size,
  ruled_out: List<Beat>,
  left: List<Beat>,
  passages: List<Passage>,
}

// `is_evident` is false if the trip only refutes the beat once more of its route is known.
pub data Refutation { trip: Size, beat: Beat, is_evident: Bool }

pub type Advice = deduce(Deduction) | refute(Refutation) | restore
pub data Hint { junction: Size, advice: Advice }

pub fn Hint.trip(self) -> Size? {
  match @advice {
    :deduce(deduction) => deduction.trip
    :refute(refutation) => refutation.trip
    :restore => none
  }
}

// The beats that the hint calls wrong.
pub spec fn Hint.rejects(self, beat: Beat) -> Bool {
  match @advice {
    :deduce(deduction) => deduction.ruled_out.has(beat)
    :refute(refutation) => refutation.beat == beat
    :restore => false
  }
}

// The note may have changed since the hint was found, if the player began to follow it by hand.
pub fn Hint.follow(self, edit note: Note) {
  spec keeps_some = any beat: Beat { (old note).allows(beat) and not @rejects(beat) }
  claim every beat: Beat {
    if (old note).allows(beat) and not @rejects(beat) { note.allows(beat) }
  }

  claim match @advice {
    :deduce(_) => if keeps_some {
      every beat: Beat {
        note.allows(beat) == ((old note).allows(beat) and not @rejects(beat))
      }
    }
    :refute(it) => if (old note).allows_only(it.beat) { not note.allows_only(it.beat) }
    :restore => every beat: Beat { note.allows(beat) }
  }

  match @advice {
    :deduce(deduction) => for at, wrong in deduction.ruled_out {
      invariant if keeps_some {
        every beat: Beat {
          note.allows(beat) == ((old note).allows(beat) and not deduction.ruled_out[..at].has(beat))
        }
      }

      note.cross_out(wrong)
    }
    :refute(refutation) if note.can_cross_out(refutation.beat) => note.cross_out(refutation.beat)
    else => note.apply(:clear)
  }
}

// Whether a change follows part of the hint, and leaves more of it to do.
pub fn Hint.outlasts(self, junction: Size, note: Note, change: Change) -> Bool {
  claim if result {
    junction == @junction and change is :toggle_cross(beat) and @rejects(beat)
  }

  :deduce(deduction) = @advice else return false
  :toggle_cross(crossed) = change else return false
  pending = deduction.ruled_out.filter(beat => not note.is_crossed_out(beat))
  junction == @junction and pending.has(crossed) and pending.size > 1
}

pub fn find(puzzle: Puzzle, notes: [Note]) -> Hint? {
  require notes.size == puzzle.solution.size
  claim if result is some(hint) { is_honest(hint, puzzle, options_of(notes)) }

  // With the claims of `follow`, this says that following a hint never loses a right beat.
  claim if result is some(hint) {
    hint.junction < notes.size and not hint.rejects(puzzle.solution[hint.junction])
  }

  // There's always a hint, until the puzzle is solved.
  claim (result is none) == puzzle.is_solved_by(notes)
  claim never panics except ["deep recursion"]
  claim terminates

  options = options_of(notes)
  proof nothing_is_left_to_hint(puzzle, notes, options)
  mistakes = indexes(options.size).filter(at => not options[at].has(puzzle.solution[at]))
  if mistakes.is_empty() { return easiest_deduction(puzzle, options) }
  corrections =
    mistakes.map(junction => Hint { junction, advice: correct(puzzle, options, junction) })
  corrections.min_by(hint => not (hint.advice is :refute(refutation) and refutation.is_evident))
}

fn correct(puzzle: Puzzle, options: [List<Beat>], junction: Size) -> Advice {
  require are_notes_on(puzzle, options) and junction < options.size
  require not options[junction].has(puzzle.solution[junction])
  claim is_honest(Hint { junction, advice: result }, puzzle, options)

  [beat] = options[junction] else return :restore

  // The player's other mistakes are ignored, so that the hint doesn't rest on them.
  sound: List<List<Beat>> = indexes(options.size)
    .map(at => if options[at].has(puzzle.solution[at]) { options[at] } else { all_beats })
  proof right_notes_are_the_evidence(puzzle, options, sound, junction, beat)
  if refuting_trip(puzzle, sound, junction, beat) is some(trip) {
    return :refute(Refutation { trip, beat, is_evident: true })
  }

  known = puzzle.solution.map(start => List.filled(1, start))
  proof some_trip_refutes(puzzle, known, junction, beat)
  trip = refuting_trip(puzzle, known, junction, beat) else panic("a puzzle has only one solution")
  :refute(Refutation { trip, beat, is_evident: false })
}

fn refuting_trip(puzzle: Puzzle, options: [List<Beat>], junction: Size, beat: Beat) -> Size? {
  puzzle.trips.find_where(trip => rules_out(trip, options, junction, beat))
}

// The easiest has the fewest cases to think through, and then leaves the fewest beats.
fn easiest_deduction(puzzle: Puzzle, options: [List<Beat>]) -> Hint? {
  require are_notes_on(puzzle, options)
  claim if result is some(hint) {
    hint.junction < options.size
      and hint.advice is :deduce(it)
      and is_exact_deduction(it, puzzle, options, hint.junction)
  }

  claim (result is none) == is_stuck(puzzle.trips, options)

  deductions = indexes(puzzle.trips.size).flat_map(
    trip => indexes(puzzle.trips[trip].stops.size)
      .filter_map(stop => deduce_at(puzzle, options, trip, stop))
  )
  prove every it in deductions {
    it.trip < puzzle.trips.size and it.stop < puzzle.trips[it.trip].stops.size
  }

  easiest = try deductions.min_by(it => (it.passages.size, it.left.size, it.stop))
  spec trip = puzzle.trips[easiest.trip]
  spec at = trip.stops[easiest.stop].junction
  prove is_exact_deduction(easiest, puzzle, options, at)
  prove easiest.ruled_out.has(easiest.ruled_out[0])
  prove not is_spent(trip, options)
  Hint {
    junction: puzzle.trips[easiest.trip].stops[easiest.stop].junction,
    advice: :deduce(easiest),
  }
}

fn deduce_at(puzzle: Puzzle, options: [List<Beat>], trip: Size, stop: Size) -> Deduction? {
  require are_notes_on(puzzle, options)
    and trip < puzzle.trips.size
    and stop < puzzle.trips[trip].stops.size
  spec at = puzzle.trips[trip].stops[stop].junction
  claim if result is some(it) {
    it.trip == trip and it.stop == stop and is_exact_deduction(it, puzzle, options, at)
  }

  claim if result is none {
    every beat in options[at] { not is_ruled_out(puzzle.trips[trip], options, at, beat) }
  }

  report = puzzle.trips[trip]
  junction = report.stops[stop].junction
  ruled_out = options[junction].filter(beat => rules_out(report, options, junction, beat))
  if ruled_out.is_empty() { return none }
  left = options[junction].filter(beat => not ruled_out.has(beat))
  Deduction { trip, stop, ruled_out, left, passages: passages(report, options, stop) }
}

fn indexes(count: Size) -> List<Size> { List.filled_by(count, index => index) }
