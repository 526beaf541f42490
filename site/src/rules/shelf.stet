// The puzzles that the player has opened, with their notes. This is what the browser keeps.
import json { Json }
import ./level { Level }
import ./note { Note }
import ./puzzle_id { PuzzleId, first_puzzle }
import ./signal { Beat }
import ./town { District }

// Milliseconds, by the device's clock.
pub type Time = Int

// A junction's note, and when it was written or erased. Older pages didn't save that.
pub data Entry { note: Note, time: Time? }

// `times` has one for each junction, or one for them all, or is empty if none is known.
data Folder { id: PuzzleId, notes: List<Note>, times: List<Time?> = [] }

// The folder that was used most recently is last.
pub type Shelf { folders: List<Folder> = [] }

Folder is Json { omits_defaults = true }
pub Shelf is Json

pub fn Shelf.new() -> Shelf { Shelf {} }

pub fn Shelf.latest(self) -> PuzzleId { @folders.last()?.id else first_puzzle }

pub fn Shelf.latest_in(self, district: District, level: Level) -> PuzzleId {
  claim result.district == district and result.level == level

  first = PuzzleId { district, number: 1, level }
  @folders.last_where(folder => folder.id.is_in_series_of(first))?.id else first
}

// The browser keeps each level's part by itself.
pub fn Shelf.part_for(self, level: Level) -> Shelf {
  claim every id: PuzzleId, notes: List<Note> {
    result.has_written(id, notes) == (id.level == level and @has_written(id, notes))
  }

  Shelf { folders: @folders.filter(folder => folder.id.level == level) }
}

pub fn Shelf.joined(take self, take other: Shelf) -> Shelf {
  claim every id: PuzzleId, notes: List<Note> {
    result.has_written(id, notes) == (@has_written(id, notes) or other.has_written(id, notes))
  }

  Shelf { folders: @folders + other.folders }
}

pub spec fn Shelf.has_written(self, id: PuzzleId, notes: List<Note>) -> Bool {
  any folder in @folders {
    folder.id == id and folder.notes == notes and not is_blank(folder.notes)
  }
}

pub fn Shelf.notes(self, id: PuzzleId) -> List<Note> {
  claim result.size == id.district.junction_count()
  claim if any folder in @folders { folder.id == id and folder.notes.size == result.size } {
    any folder in @folders { folder.id == id and folder.notes == result }
  } else {
    is_blank(result)
  }

  count = id.district.junction_count()
  for folder in @folders {
    if folder.id == id and folder.notes.size == count { return folder.notes }
  }

  List.filled(count, Note())
}

pub fn Shelf.entries(self, id: PuzzleId) -> List<Entry> {
  claim result.size == id.district.junction_count()
  claim every at, entry in result {
    entry.note == @notes(id)[at] and entry.time == @times(id)[at]
  }

  (notes, times) = (@notes(id), @times(id))
  List.filled_by(notes.size, at => Entry { note: notes[at], time: times[at] })
}

fn Shelf.times(self, id: PuzzleId) -> List<Time?> {
  count = id.district.junction_count()
  times = @folders.first_where(folder => folder.id == id)?.times else []
  if times.size == count { return times }
  List.filled(count, if times is [shared] { shared } else { none })
}

pub fn Shelf.put(edit self, id: PuzzleId, take notes: List<Note>, take times: List<Time?> = []) {
  claim @latest() == id
  claim if notes.size == id.district.junction_count() { @notes(id) == notes }
  claim if times.size == id.district.junction_count() { @times(id) == times }

  // Notes on other puzzles are never lost, or made up. Nor is the time of an erasing.
  claim every folder in old @folders {
    folder.id == id or (is_blank(folder.notes) and folder.times.is_empty()) or @folders.has(folder)
  }

  claim every folder in @folders { folder.id == id or (old @folders).has(folder) }

  // Puzzles that were only looked at don't pile up, and one in another district or level stays.
  claim @folders.count(
    it => it.id.district == id.district and it.id.level == id.level and it.was_only_looked_at()
  ) <= 1
  claim every folder in old @folders {
    if folder.id.district != id.district or folder.id.level != id.level { @folders.has(folder) }
  }

  @folders.retain(
    folder => folder.id != id
      and not (folder.id.is_in_series_of(id) and folder.was_only_looked_at())
  )
  @folders.push(Folder.packed(id, notes, times))
}

// Erasing leaves one time and no notes, so that it makes room.
fn Folder.packed(id: PuzzleId, take notes: List<Note>, take times: List<Time?>) -> Folder {
  if times.all(time => time is none) { return Folder { id, notes } }
  Folder {
    id,
    notes: if is_blank(notes) { [] } else { notes },
    times: if times.all(time => time == times[0]) { [times[0]] } else { times },
  }
}

// An erased puzzle has to stay, or a tab with an earlier, unsaved note would put that back.
fn Folder.was_only_looked_at(self) -> Bool { is_blank(@notes) and @times.is_empty() }

fn is_blank(notes: [Note]) -> Bool {
  // Blank notes get thrown away, so a single mark anywhere has to count.
  claim result == every note in notes {
    every beat: Beat { note.allows(beat) }
  }

  notes.all(note => note == Note())
}
