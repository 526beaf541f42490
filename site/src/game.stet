// The puzzle that's being played, the player's notes on it, and what they've selected.
import browser
import json
import router
import storage
import extra/undo { History }
import ./rules/deduce { supposing }
import ./rules/drafts { Drafts }
import ./rules/hint { Hint, find }
import ./rules/level { Level }
import ./rules/note { Mark, Note, options_of }
import ./rules/puzzle { Puzzle }
import ./rules/shelf { PuzzleId, Shelf }
import ./rules/signal { Beat }
import ./rules/town { District }
import ./rules/verdict

// Hard has a key of its own. A tab that still runs the page from before there were levels would
// take Hard's notes for Normal's, and save them as that.
const normal_key = "couriers-red-lights"
const hard_key = "couriers-red-lights-hard"

live saved_normal = storage.slot(normal_key, Shelf())
live saved_hard = storage.slot(hard_key, Shelf())
live last_level = storage.slot("couriers-red-lights-level", Level.normal, shows_notice: false)

// This hears of every key that starts with Normal's.
live other_tabs = storage.watch(normal_key, on.outside_change: catch_up())
var drafts = Drafts()

// The address is about to be replaced, so this is read first.
var came_by_link = linked_puzzle() is not none

pub var id = linked_puzzle() else saved_at(@last_level.value).latest()
pub var notes = saved_at(@id.level).notes(@id)
var history = History<List<Note>>.new()

pub var junction: Size = 0
pub var courier: Size = 0
pub var hint: Hint? = none

// The reports that are set aside. That isn't a note, so it's neither saved nor undone.
pub var aside = Set<Size>()

// A beat that the player is trying, and hasn't written down.
pub data Trial { junction: Size, beat: Beat }

pub var trial: Trial? = none

pub live puzzle = Puzzle(@id.district, @id.number, level: @id.level)
pub live trip = @puzzle.trips[@courier]
pub live is_trip_aside = @aside.has(@courier)
pub live options = options_of(@notes)

pub live tried_options = if @trial is some(tried) {
  supposing(@options, tried.junction, tried.beat)
} else {
  @options
}

pub live verdicts = @puzzle.trips.map(it => verdict.judge(it, @options))
pub live is_solved = @puzzle.is_solved_by(@notes)
pub live is_blank = @notes.all(note => note == Note())
pub live can_undo = @history.can_undo()
pub live can_redo = @history.can_redo()

fn linked_puzzle() -> PuzzleId? {
  PuzzleId.parse(
    try router.query("district"),
    try router.query("puzzle"),
    router.query("level") else "",
  )
}

fn saved_at(level: Level) -> Shelf {
  if level == :hard { @saved_hard.value } else { @saved_normal.value }
}

// The address always names the puzzle, so that it can be sent to a friend.
task update_address {
  restart on @id

  match @id.level {
    :normal => router.replace("?district={@id.district.name}&puzzle={@id.number}")
    :hard => router.replace("?district={@id.district.name}&puzzle={@id.number}&level=hard")
  }
}

// A puzzle that's reached by a link, or by Back or Forward, is opened as much as by a button.
task remember_arrival {
  if @came_by_link { remember() }
  window.on_pageshow(event => if event.persisted { remember() })
}

fn remember() {
  catch_up()
  save()
}

pub fn open(next: PuzzleId) {
  if next == @id { return }

  // The puzzle that's being left may not be on the shelf, if it's the first or another tab has
  // looked at others.
  remember()
  (@id, @junction, @courier) = (next, 0, 0)
  @aside.clear()
  begin_from(newest().notes(next))
  save()
}

pub fn open_district(district: District) {
  if district != @id.district { open(newest().latest_in(district, @id.level)) }
}

pub fn open_level(level: Level) {
  if level != @id.level { open(newest().latest_in(@id.district, level)) }
}

// What the browser has now.
fn stored() -> Shelf {
  load(@saved_normal, normal_key).joined(load(@saved_hard, hard_key))
}

// After a failed save a slot no longer follows the browser, so its key is read here.
fn load(slot: storage.slot<Shelf>, key: Str) -> Shelf {
  if slot.has_failed {
    text = Storage.get(:local, key) else return Shelf()
    return json.try_decode<Shelf>(text) else Shelf()
  }

  slot.read_again()
  slot.value
}

fn newest() -> Shelf {
  var shelf = stored()
  @drafts.lay_on(edit shelf, Clock.now().ms())
  shelf
}

// Takes in what other tabs have saved on this puzzle. A tab that was frozen isn't told of that, and
// a mark builds on the note that's showing, so whatever leads to a save has to begin with this.
fn catch_up() {
  theirs = newest().notes(@id)
  if theirs != @notes { begin_from(theirs) }
}

fn begin_from(take kept: List<Note>) {
  (@notes, @hint, @trial) = (kept, none, none)
  @history.clear()
}

// `written` has the junctions that the player has just done something at.
fn save(written: [Size] = []) {
  var shelf = stored()
  now = Clock.now().ms()
  @drafts.put(shelf, @id, @notes, written, now)
  @drafts.lay_on(edit shelf, now)
  store(@saved_normal, shelf.part_for(:normal))
  store(@saved_hard, shelf.part_for(:hard))
  @last_level.set(@id.level)
  if not (@saved_normal.has_failed or @saved_hard.has_failed) { @drafts = Drafts() }
}

// The slot's `change` won't do, since it fails for good if another tab saves after a failure.
fn store(slot: storage.slot<Shelf>, shelf: Shelf) {
  if slot.has_failed or shelf != slot.value { slot.set(shelf) }
}

pub fn select_courier(index: Size) { (@courier, @trial) = (index, none) }

pub fn select_junction(index: Size) { (@junction, @trial) = (index, none) }

pub fn toggle_aside() {
  if @is_trip_aside { @aside.swap_remove(@courier) } else { @aside.add(@courier) }
}

pub fn try_out(at: Size, beat: Beat) { @trial = Trial { junction: at, beat } }

pub fn end_trial() { @trial = none }

pub fn write(mark: Mark) {
  catch_up()
  lasting = if @hint is some(shown) and shown.outlasts(@junction, @notes[@junction], mark) {
    @hint
  } else {
    none
  }

  at = @junction
  @history.change(edit @notes, it => it[at].apply(mark))
  notes_changed([at])
  @hint = lasting
}

pub fn show_solution() {
  catch_up()
  solution = @puzzle.solution
  @history.change(edit @notes, it => for at, start in solution { it[at].apply(:fill(start)) })
  notes_changed(all_junctions())
}

pub fn start_over() {
  catch_up()
  @history.change(edit @notes, it => it.fill(Note()))
  @aside.clear()
  notes_changed(all_junctions())
}

pub fn step_back() {
  catch_up()
  before = @notes
  if @history.undo(edit @notes) { notes_changed(changed_from(before)) }
}

pub fn step_forward() {
  catch_up()
  before = @notes
  if @history.redo(edit @notes) { notes_changed(changed_from(before)) }
}

fn all_junctions() -> List<Size> { List.filled_by(@notes.size, at => at) }

fn changed_from(before: [Note]) -> List<Size> {
  all_junctions().filter(at => @notes[at] != before[at])
}

fn notes_changed(junctions: [Size]) {
  (@hint, @trial) = (none, none)
  save(written: junctions)
}

// Shows a hint, or follows the one that's showing.
pub fn advance_hint() {
  catch_up()
  if @hint.take() is some(shown) {
    turn_to(shown)
    @history.change(edit @notes, it => shown.follow(edit it[shown.junction]))
    notes_changed([shown.junction])
  } else if find(@puzzle, @notes) is some(found) {
    turn_to(found)
    @hint = found
  }
}

fn turn_to(shown: Hint) {
  select_junction(shown.junction)
  if shown.trip() is some(index) { select_courier(index) }
}
