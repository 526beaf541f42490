// The puzzles that the player has opened, with their notes. This is what the browser keeps.
import json { Json }
import ./folder { Entry, Folder, is_blank, pack, unpack }
import ./level { Level }
import ./note { Note }
import ./puzzle_id { PuzzleId, first_puzzle }
import ./town { District }

// The folder that was used most recently is last.
pub type Shelf { folders: List<Folder> = [] }

pub Shelf is Json

pub fn Shelf.new() -> Shelf { Shelf {} }

pub fn Shelf.latest(self) -> PuzzleId { @folders.last()?.id else first_puzzle }

pub fn Shelf.latest_in(self, district: District, level: Level) -> PuzzleId {
  claim result.district == district and result.level == level

  first = PuzzleId { district, number: 1, level }
  @folders.last_where(folder => folder.id.is_in_series_of(first))?.id else first
}

// The browser keeps each level's part by itself.
pub fn Shelf.part_for(self, level: Level) -> Shelf {
  claim every id: PuzzleId, notes: List<Note> {
    result.has_written(id, notes) == (id.level == level and @has_written(id, notes))
  }

  Shelf { folders: @folders.filter(folder => folder.id.level == level) }
}

pub fn Shelf.joined(take self, take other: Shelf) -> Shelf {
  claim every id: PuzzleId, notes: List<Note> {
    result.has_written(id, notes) == (@has_written(id, notes) or other.has_written(id, notes))
  }

  Shelf { folders: @folders + other.folders }
}

pub spec fn Shelf.has_written(self, id: PuzzleId, notes: List<Note>) -> Bool {
  any folder in @folders {
    folder.id == id and folder.holds(notes) and not is_blank(notes)
  }
}

pub fn Shelf.notes(self, id: PuzzleId) -> List<Note> {
  claim result.size == id.district.junction_count()
  claim every at, entry in @entries(id) { result[at] == entry.note }
  claim if any folder in @folders { folder.id == id and folder.covers_its_district() } {
    any folder in @folders { folder.id == id and folder.holds(result) }
  } else {
    is_blank(result)
  }

  @entries(id).map(entry => entry.note)
}

pub fn Shelf.entries(self, id: PuzzleId) -> List<Entry> {
  claim result.size == id.district.junction_count()

  unpack(@folders, id)
}

pub fn Shelf.put(edit self, id: PuzzleId, entries: [Entry]) {
  claim @latest() == id
  claim if entries.size == id.district.junction_count() {
    @entries(id) == entries and @notes(id) == entries.map(entry => entry.note)
  }

  // Notes on other puzzles are never lost, or made up. Nor is the time of an erasing.
  claim every folder in old @folders {
    folder.id == id or folder.holds_nothing() or @folders.has(folder)
  }

  claim every folder in @folders { folder.id == id or (old @folders).has(folder) }

  // Puzzles that were only looked at don't pile up, and one in another district or level stays.
  claim @folders.count(
    it => it.id.district == id.district and it.id.level == id.level and it.was_only_looked_at()
  ) <= 1
  claim every folder in old @folders {
    if folder.id.district != id.district or folder.id.level != id.level { @folders.has(folder) }
  }

  @folders.retain(
    folder => folder.id != id
      and not (folder.id.is_in_series_of(id) and folder.was_only_looked_at())
  )
  @folders.push(pack(id, entries))
}
