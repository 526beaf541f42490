// The puzzle that's being played, the player's notes on it, and what they've selected.
import ./rules/note { Mark, Note }
import ./rules/puzzle { Puzzle }
import ./rules/verdict

pub var puzzle = Puzzle(:market, 1)
pub var notes = List.filled(@puzzle.solution.size, Note())
pub var junction: Size = 0
pub var courier: Size = 0

pub live options = @notes.map(note => note.options())
pub live verdicts = @puzzle.trips.map(it => verdict.judge(it, @options))
pub live trip = @puzzle.trips[@courier]

pub fn select_courier(index: Size) { @courier = index }

pub fn select_junction(index: Size) { @junction = index }

pub fn write(mark: Mark) { @notes[@junction].apply(mark) }
