import ./deduce { is_possible }
import ./town { District }

type Small = Int where 0 <= it < 16

test "from any notes, following the hints solves the puzzle" (
  district: District,
  number: u16,
  scribbles: List<(Small, Mark)>,
) {
  puzzle = Puzzle(district, number)
  var notes = List.filled(district.junction_count(), Note())
  for (at, mark) in scribbles { notes[at % notes.size].apply(mark) }
  var hints = 0
  while find(puzzle, notes) is some(hint) {
    expect_honest(hint, puzzle, notes)
    hint.follow(edit notes[hint.junction])

    // A junction may need a refutation, a clearing and five deductions.
    hints += 1
    expect hints <= 7 * notes.size
  }

  expect puzzle.is_solved_by(notes)
}

fn expect_honest(hint: Hint, puzzle: Puzzle, notes: [Note]) {
  (note, truth) = (notes[hint.junction], puzzle.solution[hint.junction])
  if hint.trip() is some(trip) {
    expect puzzle.trips[trip].stops.any(stop => stop.junction == hint.junction)
  }

  // A mistake that's called evident shows as a contradiction of that trip.
  if hint.advice is :refute(refutation) and refutation.is_evident {
    expect not is_possible(puzzle.trips[refutation.trip], notes.map(it => it.options()))
  }

  match hint.advice {
    :deduce(it) =>
      expect it.left.has(truth) and not it.ruled_out.has(truth) and it.passages.size > 0
    :refute(it) => expect note.answer() == it.beat and it.beat != truth
    :restore => expect note.is_crossed_out(truth)
  }
}
