import ./rules/helpers { every_ride }
import ./rules/hint { find }
import ./rules/note { Note, options_of }
import ./rules/puzzle { Puzzle }
import ./rules/signal { Beat, all_beats }
import ./rules/town { District }
import ./rules/trip { Stop }

test "the ways through a junction are grouped by when the courier left it" {
  passages = [(4, 6), (5, 5), (5, 6), (6, 6)].map(((reached, left)) => Passage { reached, left })
  expect ways(passages)
    == "met a green at 5 or 6 (beat 5 or 0), or waited from 4 or 5 until 6 (beat 0)"
}

test "a hint names the beats that go, and not those that stay" {
  stops: List<Stop> = [
    Stop { junction: 4, street: :north_south },
    Stop { junction: 1, street: :east_west },
  ]
  trip = Trip { departure: 0, arrival: 4, stops }
  passages: List<Passage> = [Passage { reached: 2, left: 3 }, Passage { reached: 3, left: 3 }]
  deduction = Deduction { trip: 1, stop: 1, ruled_out: [0, 4, 5], left: [1, 2, 3], passages }
  expect explain(Hint { junction: 1, advice: :deduce(deduction) }, [
    Trip { ..trip, stops: [] },
    trip,
  ])
    == "Theo came to B on the east–west street, and must have met a green at 3, or waited from 2 until 3. So B can’t start on 0, 4 or 5."
}

// The starts that a reader would take the trip to rule out.
fn said_to_go(words: Str) -> List<Beat> {
  if words.cut_text("every start but").1 is some(spared) {
    return all_beats.filter(beat => not spared.contains("{beat}"))
  }

  listed = words.cut_text("can’t start on").1 else panic("a deduction says what goes")
  all_beats.filter(beat => listed.cut_text("which").0.contains("{beat}"))
}

test "a hint's words name each beat that it crosses out, and none that its trip allows" {
  puzzle = Puzzle(each(District.village, District.market, District.midtown), each(1..=12))
  var notes = List.filled(puzzle.solution.size, Note())
  while find(puzzle, notes) is some(found) {
    :deduce(deduction) = found.advice else panic("right notes need no correction")
    (at, said) = (found.junction, said_to_go(explain(found, puzzle.trips)))
    var options = options_of(notes)
    before = options[at]
    options[at] = all_beats
    rides = every_ride(puzzle.trips[deduction.trip], options).filter(ride => ride.is_as_reported)
    expect said.filter(beat => rides.any(ride => ride.timing[at] == beat)) == []

    found.follow(edit notes[at])
    expect notes[at].options() == before.filter(beat => not said.has(beat))
  }
}
