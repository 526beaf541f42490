part of hint

// The solution is the only place where a player with no mistakes runs out of deductions.
proof fn nothing_is_left_to_hint(puzzle: Puzzle, notes: [Note], options: [List<Beat>]) {
  require notes.size == options.size and are_notes_on(puzzle, options)
  require every at, note in notes {
    every beat: Beat { options[at].has(beat) == note.allows(beat) }
  }

  claim spells_out(notes, puzzle.solution)
    == (leaves_open(options, puzzle.solution) and is_stuck(puzzle.trips, options))
}

// `sound` is the options with each mistaken junction made blank.
proof fn right_notes_are_the_evidence(
  puzzle: Puzzle,
  options: [List<Beat>],
  sound: [List<Beat>],
  junction: Size,
  beat: Beat,
) {
  require are_notes_on(puzzle, options) and sound.size == options.size and junction < options.size
  require not options[junction].has(puzzle.solution[junction])
  require every at, starts in options {
    sound[at] == if starts.has(puzzle.solution[at]) { starts } else { all_beats }
  }

  claim are_notes_on(puzzle, sound)
  claim every trip in puzzle.trips {
    is_ruled_out(trip, sound, junction, beat)
      == is_evident_from(trip, puzzle.solution, options, junction, beat)
  }
}

// If none did, the solution with that one beat changed would be a second solution.
proof fn some_trip_refutes(puzzle: Puzzle, known: [List<Beat>], junction: Size, beat: Beat) {
  require known.size == puzzle.solution.size and junction < known.size
  require every at, starts in known { starts == [puzzle.solution[at]] }
  require beat != puzzle.solution[junction]
  claim any trip in puzzle.trips { is_ruled_out(trip, known, junction, beat) }

  spec solution = puzzle.solution
  spec changed = solution[..junction] + [beat] + solution[junction + 1..]
  prove every timing: List<Beat> {
    if tries(timing, known, junction, beat) { timing == changed }
  }
}
