// The puzzles that the player has opened, with their notes. This is what the browser keeps.
import json { Json }
import ./level { Level }
import ./note { Note }
import ./signal { Beat }
import ./town { District }

pub const last_number = 999_999

pub type PuzzleNumber = Int where 1 <= it <= last_number

// What was saved before there were levels is Normal's.
pub data PuzzleId { district: District, number: PuzzleNumber, level: Level = :normal }

pub const first_puzzle = PuzzleId { district: :market, number: 1 }

data Folder { id: PuzzleId, notes: List<Note> }

// The folder that was used most recently is last.
pub type Shelf { folders: List<Folder> = [] }

pub PuzzleId is Json { omits_defaults = true }
Folder is Json
pub Shelf is Json

pub fn PuzzleId.parse(district: Str, number: Str, level: Str) -> PuzzleId? {
  PuzzleId {
    district: try District.from_name(district),
    number: try PuzzleNumber.of(try number.to_int()),
    level: Level.from_name(level) else :normal,
  }
}

// Each district has a numbered series of puzzles for each level.
pub fn PuzzleId.is_in_series_of(self, other: PuzzleId) -> Bool {
  @district == other.district and @level == other.level
}

// The numbers go round, so there's always a next puzzle.
pub fn PuzzleId.plus(self, steps: Int) -> PuzzleId {
  PuzzleId { ..self, number: (@number - 1 + steps).floor_mod(last_number) + 1 }
}

pub fn Shelf.new() -> Shelf { Shelf {} }

pub fn Shelf.latest(self) -> PuzzleId { @folders.last()?.id else first_puzzle }

pub fn Shelf.latest_in(self, district: District, level: Level) -> PuzzleId {
  claim result.district == district and result.level == level

  first = PuzzleId { district, number: 1, level }
  @folders.last_where(folder => folder.id.is_in_series_of(first))?.id else first
}

// The browser keeps each level's part by itself.
pub fn Shelf.part_for(self, level: Level) -> Shelf {
  claim every id: PuzzleId, notes: List<Note> {
    result.has_written(id, notes) == (id.level == level and @has_written(id, notes))
  }

  Shelf { folders: @folders.filter(folder => folder.id.level == level) }
}

pub fn Shelf.joined(take self, take other: Shelf) -> Shelf {
  claim every id: PuzzleId, notes: List<Note> {
    result.has_written(id, notes) == (@has_written(id, notes) or other.has_written(id, notes))
  }

  Shelf { folders: @folders + other.folders }
}

pub spec fn Shelf.has_written(self, id: PuzzleId, notes: List<Note>) -> Bool {
  any folder in @folders {
    folder.id == id and folder.notes == notes and not is_blank(folder.notes)
  }
}

pub fn Shelf.notes(self, id: PuzzleId) -> List<Note> {
  claim result.size == id.district.junction_count()
  claim if any folder in @folders { folder.id == id and folder.notes.size == result.size } {
    any folder in @folders { folder.id == id and folder.notes == result }
  } else {
    is_blank(result)
  }

  count = id.district.junction_count()
  for folder in @folders {
    if folder.id == id and folder.notes.size == count { return folder.notes }
  }

  List.filled(count, Note())
}

pub fn Shelf.put(edit self, id: PuzzleId, take notes: List<Note>) {
  claim @latest() == id
  claim if notes.size == id.district.junction_count() { @notes(id) == notes }

  // Notes on other puzzles are never lost, or made up.
  claim every folder in old @folders {
    folder.id == id or is_blank(folder.notes) or @folders.has(folder)
  }

  claim every folder in @folders { folder.id == id or (old @folders).has(folder) }

  // Puzzles that were only looked at don't pile up, and one in another district or level stays.
  claim @folders.count(
    it => it.id.district == id.district and it.id.level == id.level and is_blank(it.notes)
  ) <= 1
  claim every folder in old @folders {
    if folder.id.district != id.district or folder.id.level != id.level { @folders.has(folder) }
  }

  @folders.retain(
    folder => folder.id != id and not (folder.id.is_in_series_of(id) and is_blank(folder.notes))
  )
  @folders.push(Folder { id, notes })
}

fn is_blank(notes: [Note]) -> Bool {
  // Blank notes get thrown away, so a single mark anywhere has to count.
  claim result == every note in notes {
    every beat: Beat { note.allows(beat) }
  }

  notes.all(note => note == Note())
}
