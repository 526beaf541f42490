// One puzzle's notes and their times, packed as the browser keeps them. Players already have this
// format, so it has to stay. Its lists are private, and other modules only deal in entries.
import json { Json }
import ./note { Note }
import ./puzzle_id { PuzzleId }
import ./signal { Beat }

// Milliseconds, by the device's clock.
pub type Time = Int

// A junction's note, and when it was written or erased. Older pages didn't save that.
pub data Entry { note: Note, time: Time? }

pub type Folder {
  pub readonly id: PuzzleId,
  // One for each junction, or none once the puzzle is erased, so that erasing makes room.
  notes: List<Note>,
  // One for each junction, or one that they all share, or none if no time is known.
  times: List<Time?> = [],
}

pub Folder is Json { omits_defaults = true }

pub fn pack(id: PuzzleId, entries: [Entry]) -> Folder {
  claim result.id == id

  (notes, times) = (entries.map(it => it.note), entries.map(it => it.time))
  if times.all(time => time is none) { return Folder { id, notes } }
  is_erased = is_blank(notes)
  is_time_shared = times.all(time => time == times[0])
  Folder {
    id,
    notes: if is_erased { [] } else { notes },
    times: if is_time_shared { [times[0]] } else { times },
  }
}

// A puzzle that has no folder, or whose folder has no notes, is blank.
pub fn unpack(folders: [Folder], id: PuzzleId) -> List<Entry> {
  claim result.size == id.district.junction_count()

  notes = folders.first_where(it => it.id == id and it.has_notes())?.notes
    else List.filled(id.district.junction_count(), Note())
  folder: read Folder? = folders.first_where(it => it.id == id)
  List.filled_by(notes.size, at => Entry { note: notes[at], time: folder?.time_at(at) })
}

// An erased folder has none. Nor has a damaged one, whose notes don't fit its district.
fn Folder.has_notes(self) -> Bool { @notes.size == @id.district.junction_count() }

fn Folder.time_at(self, junction: Size) -> Time? {
  if @times is [shared] { return shared }
  if @times.size == @id.district.junction_count() { @times[junction] } else { none }
}

// An erased puzzle has to stay, or a tab with an earlier, unsaved note would put that back.
pub fn Folder.was_only_looked_at(self) -> Bool { is_blank(@notes) and @times.is_empty() }

// The shelf's claims use these three, which are kept apart from the code that they check.
pub spec fn Folder.holds(self, notes: List<Note>) -> Bool { @notes == notes }

pub spec fn Folder.holds_nothing(self) -> Bool { is_blank(@notes) and @times.is_empty() }

pub spec fn Folder.covers_its_district(self) -> Bool {
  @notes.size == @id.district.junction_count()
}

pub fn is_blank(notes: [Note]) -> Bool {
  // Blank notes get thrown away, so a single beat that's filled in or crossed out has to count.
  claim result == every note in notes {
    every beat: Beat { note.allows(beat) }
  }

  notes.all(note => note == Note())
}
