import ./level { Level }
import ./shelf { dated, undated }
import ./signal { Beat }

type Few = Int where 1 <= it <= 2
data Spot { is_village: Bool, level: Level, number: Few, junction: Few }
type Step = write(Spot, Beat?) | look(Spot) | write_elsewhere(Spot) | find_room
type Steps = List<Step> where it.size <= 31

fn Spot.id(self) -> PuzzleId {
  PuzzleId {
    district: if @is_village { :village } else { :market },
    number: @number,
    level: @level,
  }
}

fn filled(beat: Beat?) -> Note {
  var note = Note()
  if beat is some(start) { note.apply(:fill(start)) }
  note
}

// A note with no time is only noticed if it differs, so each turn's is one that's never been seen.
fn new_note(turn: Int) -> Note {
  var note = Note()
  for beat in 0..5 {
    if ((turn + 1) >> beat) % 2 == 1 { note.cross_out(beat) }
  }

  note
}

fn with_drafts(take shelf: Shelf, edit drafts: Drafts, now: Time) -> Shelf {
  var shown = shelf
  drafts.lay_on(edit shown, now)
  shown
}

test "each junction shows the last note written there, though the other tab saves no times" (
  steps: Steps,
) {
  var stored = Shelf(), drafts = Drafts(), last_written = Map<Spot, Note>()
  for turn, step in steps {
    match step {
      :write(spot, _) | :look(spot) => {
        var notes = with_drafts(stored, edit drafts, turn).notes(spot.id())
        if step is :write(_, beat) {
          notes[spot.junction] = filled(beat)
          last_written[spot] = filled(beat)
        }

        written: List<Size> = if step is :write(..) { [spot.junction] } else { [] }
        drafts.put(stored, spot.id(), notes, written, turn)
        expect with_drafts(stored, edit drafts, turn).latest() == spot.id()
      }
      :write_elsewhere(spot) => {
        var notes = stored.notes(spot.id())
        notes[spot.junction] = new_note(turn)
        last_written[spot] = notes[spot.junction]
        stored.put(spot.id(), undated(notes))
      }
      :find_room => (stored, drafts) = (with_drafts(stored, edit drafts, turn), Drafts())
    }

    shown = with_drafts(stored, edit drafts, turn)
    for spot, note in last_written { expect shown.notes(spot.id())[spot.junction] == note }
  }
}

type TabNumber = Int where 0 <= it < 3
type Deed = fill(Few) | clear | erase | look | hear
type Turn = play(TabNumber, Deed, Spot) | set_room(Bool)
type Turns = List<Turn> where it.size <= 40

// Tabs that share a shelf. One is only told of the others' saves when it does something.
type Browser {
  stored: Shelf = Shelf(),
  tabs: List<Drafts> = List.filled(3, Drafts()),
  has_room: Bool = false,
  now: Time = 0,
}

fn Browser.shown(edit self, tab: TabNumber) -> Shelf { with_drafts(@stored, edit @tabs[tab], @now) }

fn Browser.write(edit self, tab: TabNumber, id: PuzzleId, junctions: [Size], note: Note) {
  var notes = @shown(tab).notes(id)
  for at in junctions { notes[at] = note }
  @tabs[tab].put(@stored, id, notes, junctions, @now)
  @save(tab)
}

fn Browser.save(edit self, tab: TabNumber) {
  if @has_room { (@stored, @tabs[tab]) = (@shown(tab), Drafts()) }
}

test "the last thing done at a junction wins, whichever tabs had no room" (
  turns: Turns,
  first_to_save: TabNumber,
) {
  var browser = Browser {}, last = Map<(PuzzleId, Size), (TabNumber, Note)>()
  for turn in turns {
    browser.now += 1
    match turn {
      :set_room(has_room) => browser.has_room = has_room
      :play(tab, :hear, _) => _ = browser.shown(tab)
      :play(tab, deed, spot) => {
        note = if deed is :fill(beat) { filled(beat) } else { Note() }
        junctions: List<Size> = match deed {
          :erase => List.filled_by(spot.id().district.junction_count(), at => at)
          :look => []
          else => [spot.junction]
        }

        browser.write(tab, spot.id(), junctions, note)
        for at in junctions { last[(spot.id(), at)] = (tab, note) }
        for (id, at), (writer, written) in last {
          if writer == tab { expect browser.shown(tab).notes(id)[at] == written }
        }
      }
    }
  }

  browser.has_room = true
  for later in 0..3 { browser.save((first_to_save + later) % 3) }
  for (id, at), (_, written) in last { expect browser.stored.notes(id)[at] == written }
}

const village = PuzzleId { district: :village, number: 1 }

// One tab has an unsaved 1 at A, written at time 100, and another saves a 2 there.
fn beat_after_save_at(time: Time?, now: Time) -> Beat? {
  var drafts = Drafts(), stored = Shelf()
  drafts.put(stored, village, List.filled(4, filled(1)), [0], 100)
  stored.put(village, dated(List.filled(4, filled(2)), time))
  with_drafts(stored, edit drafts, now).notes(village)[0].answer()
}

test "the saved note wins on a tie, with no time, or after the clock has been put back" {
  expect beat_after_save_at(99, 200) == 1 and beat_after_save_at(101, 200) == 2
  expect beat_after_save_at(100, 200) == 2 and beat_after_save_at(none, 200) == 2
  expect beat_after_save_at(50, 51) == 2
}

test "a saved note from the future can be written over" {
  var browser = Browser { has_room: true, now: Int.max_value() }
  browser.write(0, village, [0], filled(1))
  browser.now = 100
  browser.write(1, village, [0], filled(2))
  expect browser.stored.notes(village)[0] == filled(2)
}

test "a note that gave way doesn't come back when an older page erases the puzzle" {
  var browser = Browser {}
  browser.write(0, village, [0], filled(1))
  browser.stored.put(village, undated(List.filled(4, filled(2))))
  expect browser.shown(0).notes(village)[0] == filled(2)
  browser.stored = Shelf()
  expect browser.shown(0).notes(village)[0] == Note()
}

test "leafing through puzzles with no room piles up no drafts" {
  var drafts = Drafts()
  for number in 1..=300 {
    drafts.put(Shelf(), PuzzleId { district: :village, number }, List.filled(4, Note()), [], 0)
  }

  expect drafts.drafts.size == 1

  // A look at the other level doesn't lose the place in this one.
  hard = PuzzleId { district: :village, number: 1, level: :hard }
  drafts.put(Shelf(), hard, List.filled(4, Note()), [], 0)
  expect with_drafts(Shelf(), edit drafts, 0).latest_in(:village, :normal).number == 300
}
