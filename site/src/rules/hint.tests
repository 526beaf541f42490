import ./deduce { is_possible, supposing }
import ./helpers { every_ride }
import ./level { Level }
import ./town { District }

type Small = Int where 0 <= it < 16

test "from any notes, following the hints solves the puzzle" (
  district: District,
  number: u16,
  level: Level,
  scribbles: List<(Small, Change)>,
) {
  puzzle = Puzzle(district, number, level: level)
  var notes = List.filled(district.junction_count(), Note())
  for (at, change) in scribbles { notes[at % notes.size].apply(change) }
  var hints = 0
  while find(puzzle, notes) is some(hint) {
    expect_honest(hint, puzzle, notes)
    hint.follow(edit notes[hint.junction])

    // A junction may need a refutation, a clearing and five deductions.
    hints += 1
    expect hints <= 7 * notes.size
  }

  expect puzzle.is_solved_by(notes)
}

fn expect_honest(hint: Hint, puzzle: Puzzle, notes: [Note]) {
  (note, truth) = (notes[hint.junction], puzzle.solution[hint.junction])
  if hint.trip() is some(trip) {
    expect puzzle.trips[trip].stops.any(stop => stop.junction == hint.junction)
  }

  // A mistake that's called evident shows as a contradiction of that trip.
  if hint.advice is :refute(refutation) and refutation.is_evident {
    expect not is_possible(puzzle.trips[refutation.trip], notes.map(it => it.options()))
  }

  match hint.advice {
    :deduce(it) =>
      expect it.left.has(truth) and not it.ruled_out.has(truth) and it.passages.size > 0
    :refute(it) => expect note.answer() == it.beat and it.beat != truth
    :restore => expect note.is_crossed_out(truth)
  }
}

// By the model, which tries every open timing of the route.
fn is_contradicted(puzzle: Puzzle, trip: Size, options: [List<Beat>]) -> Bool {
  not every_ride(puzzle.trips[trip], options).any(ride => ride.is_as_reported)
}

// Generated notes hardly ever have a mistake that isn't evident, so this makes every single one.
test "each wrong beat is blamed on a trip that rules it out, now or once its route is known" {
  puzzle = Puzzle(each(District.village, District.market), each(1..=6))
  for junction, truth in puzzle.solution {
    for beat in all_beats.filter(it => it != truth) {
      var notes = List.filled(puzzle.solution.size, Note())
      notes[junction].apply(:fill(beat))
      hint = find(puzzle, notes) else panic("a mistake has a hint")
      :refute(refutation) = hint.advice else panic("a wrong answer is refuted")
      expect hint.junction == junction and refutation.beat == beat

      options = options_of(notes)
      known = supposing(puzzle.solution.map(start => List.filled(1, start)), junction, beat)
      expect is_contradicted(puzzle, refutation.trip, known)
      if refutation.is_evident {
        expect is_contradicted(puzzle, refutation.trip, options)
      } else {
        expect indexes(puzzle.trips.size).all(trip => not is_contradicted(puzzle, trip, options))
      }
    }
  }
}

test "of two mistakes, the one that a trip already shows comes first" {
  var notes = List.filled(6, Note())
  notes[4].apply(:fill(4))
  puzzle = Puzzle(:market, 1)
  expect find(puzzle, notes)?.advice == :refute(Refutation { trip: 1, beat: 4, is_evident: false })

  // With 2 at F, Yara would stand there until 5, and she arrived at 3.
  notes[5].apply(:fill(2))
  hint = find(puzzle, notes) else panic("a mistake has a hint")
  expect hint.junction == 5 and hint.advice is :refute(refutation) and refutation.is_evident
}
