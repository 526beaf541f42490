// The puzzle that's being played, the player's notes on it, and what they've selected.
import extra/undo { History }
import ./address { address_bar }
import ./rules/deduce { supposing }
import ./rules/hint { Hint, find }
import ./rules/level { Level }
import ./rules/note { Change, Note, options_of }
import ./rules/puzzle { Puzzle }
import ./rules/puzzle_id { PuzzleId }
import ./rules/signal { Beat }
import ./rules/town { District }
import ./rules/verdict
import ./saves

pub var id = address.linked_puzzle else saves.last_puzzle_at_start()
pub var notes = saves.notes_at_start(@id)
var history = History<List<Note>>.new()

pub var junction: Size = 0
pub var courier: Size = 0
pub var hint: Hint? = none

// The reports that are set aside. That isn't a note, so it's neither saved nor undone.
pub var aside = Set<Size>()

// A beat that the player is trying, and hasn't written down.
pub data Trial { junction: Size, beat: Beat }

pub var trial: Trial? = none

pub live puzzle = Puzzle(@id.district, @id.number, level: @id.level)
pub live trip = @puzzle.trips[@courier]
pub live is_trip_aside = @aside.has(@courier)
pub live options = options_of(@notes)

pub live tried_options = if @trial is some(tried) {
  supposing(@options, tried.junction, tried.beat)
} else {
  @options
}

pub live verdicts = @puzzle.trips.map(it => verdict.judge(it, @options))
pub live is_solved = @puzzle.is_solved_by(@notes)
pub live is_blank = @notes.all(note => note == Note())
pub live can_undo = @history.can_undo()
pub live can_redo = @history.can_redo()

live other_tabs = saves.other_tabs(on.save: catch_up())

// A puzzle that's reached by its address is opened as much as by a button.
live bar = address_bar(@id, on.arrive: save_as_last_opened())

fn save_as_last_opened() {
  catch_up()
  saves.save(@id, @notes)
}

pub fn open(next: PuzzleId) {
  if next == @id { return }

  // The puzzle that's being left may not be on the shelf, if it's the first or another tab has
  // looked at others.
  save_as_last_opened()
  (@id, @junction, @courier) = (next, 0, 0)
  @aside.clear()
  begin_from(saves.current_shelf().notes(next))
  saves.save(@id, @notes)
}

pub fn open_district(district: District) {
  if district != @id.district { open(saves.current_shelf().latest_in(district, @id.level)) }
}

pub fn open_level(level: Level) {
  if level != @id.level { open(saves.current_shelf().latest_in(@id.district, level)) }
}

// Takes in what other tabs have saved on this puzzle.
fn catch_up() {
  theirs = saves.current_shelf().notes(@id)
  if theirs != @notes { begin_from(theirs) }
}

fn begin_from(take kept: List<Note>) {
  (@notes, @hint, @trial) = (kept, none, none)
  @history.clear()
}

pub fn select_courier(index: Size) { (@courier, @trial) = (index, none) }

pub fn select_junction(index: Size) { (@junction, @trial) = (index, none) }

pub fn toggle_aside() {
  if @is_trip_aside { @aside.swap_remove(@courier) } else { @aside.add(@courier) }
}

pub fn try_out(at: Size, beat: Beat) { @trial = Trial { junction: at, beat } }

pub fn end_trial() { @trial = none }

// What the player can do that may change the notes.
type Move = write(Change) | show_solution | start_over | undo | redo | advance_hint

pub fn write(change: Change) { play(:write(change)) }

pub fn show_solution() { play(:show_solution) }

pub fn start_over() { play(:start_over) }

pub fn step_back() { play(:undo) }

pub fn step_forward() { play(:redo) }

// Shows a hint, or follows the one that's showing.
pub fn advance_hint() { play(:advance_hint) }

// A move builds on the notes that are showing, and a tab that was frozen isn't told of other tabs'
// saves, so this catches up first.
fn play(move: Move) {
  catch_up()
  keeps_hint = hint_outlasts(move)
  written = carry_out(move) else return
  if not keeps_hint { @hint = none }
  @trial = none
  saves.save(@id, @notes, written: written)
}

fn hint_outlasts(move: Move) -> Bool {
  :write(change) = move else return false
  @hint is some(shown) and shown.outlasts(@junction, @notes[@junction], change)
}

// Returns the junctions that the move counts at, or none if it wrote nothing.
fn carry_out(move: Move) -> List<Size>? {
  match move {
    :write(change) => {
      at = @junction
      @history.change(edit @notes, it => it[at].apply(change))
      [at]
    }
    :show_solution => {
      solution = @puzzle.solution
      @history.change(edit @notes, it => for at, start in solution { it[at].apply(:fill(start)) })
      all_junctions()
    }
    :start_over => {
      @history.change(edit @notes, it => it.fill(Note()))
      @aside.clear()
      all_junctions()
    }
    :undo | :redo => {
      before = @notes
      moved = if move == :undo { @history.undo(edit @notes) } else { @history.redo(edit @notes) }
      if moved { all_junctions().filter(at => @notes[at] != before[at]) } else { none }
    }
    :advance_hint => if @hint is some(shown) {
      turn_to(shown)
      @history.change(edit @notes, it => shown.follow(edit it[shown.junction]))
      [shown.junction]
    } else {
      show_hint()
      none
    }
  }
}

fn all_junctions() -> List<Size> { List.filled_by(@notes.size, at => at) }

fn show_hint() {
  found = find(@puzzle, @notes) else return
  turn_to(found)
  @hint = found
}

fn turn_to(shown: Hint) {
  select_junction(shown.junction)
  if shown.trip() is some(index) { select_courier(index) }
}
