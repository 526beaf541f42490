// The puzzle that's being played, the player's notes on it, and what they've selected.
import ./rules/deduce { supposing }
import ./rules/hint { Hint, find }
import ./rules/note { Mark, Note }
import ./rules/puzzle { Puzzle }
import ./rules/signal { Beat }
import ./rules/verdict

pub var puzzle = Puzzle(:market, 1)
pub var notes = List.filled(@puzzle.solution.size, Note())
pub var junction: Size = 0
pub var courier: Size = 0
pub var hint: Hint? = none

pub live options = @notes.map(note => note.options())
pub live verdicts = @puzzle.trips.map(it => verdict.judge(it, @options))
pub live is_solved = @puzzle.is_solved_by(@notes.filter_map(note => note.answer()))
pub live trip = @puzzle.trips[@courier]

// A beat that the player is trying at the selected junction, and hasn't written down.
pub var trial: Beat? = none

pub live tried_options = if @trial is some(beat) {
  supposing(@options, @junction, beat)
} else {
  @options
}

pub fn try_out(beat: Beat?) { @trial = beat }

pub fn select_courier(index: Size) { (@courier, @trial) = (index, none) }

pub fn select_junction(index: Size) { (@junction, @trial) = (index, none) }

pub fn write(mark: Mark) {
  @trial = none
  if @hint is some(shown) and not shown.outlasts(@junction, @notes[@junction], mark) {
    @hint = none
  }

  @notes[@junction].apply(mark)
}

// Shows a hint, or follows the one that's showing.
pub fn advance_hint() {
  if @hint.take() is some(shown) {
    turn_to(shown)
    marks = shown.marks(@notes[@junction])
    for mark in marks { @notes[@junction].apply(mark) }
  } else if find(@puzzle, @options) is some(found) {
    turn_to(found)
    @hint = found
  }
}

fn turn_to(shown: Hint) {
  select_junction(shown.junction)
  if shown.trip() is some(index) { select_courier(index) }
}

pub fn show_solution() {
  (@trial, @hint) = (none, none)
  for at, start in @puzzle.solution { @notes[at].apply(:fill(start)) }
}
