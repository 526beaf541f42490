// What this tab has done since its last save that worked. Other tabs may have saved since then, so
// it's kept apart, to be laid on top of whatever the browser has.
import ./note { Note }
import ./shelf { PuzzleId, Shelf }

// `base` is what the browser had for the puzzle when `notes` were written.
type Draft { id: PuzzleId, base: List<Note>, notes: List<Note> }
  claim @base.size == @notes.size == @id.district.junction_count()

// The puzzle that was used most recently is last.
pub type Drafts { drafts: List<Draft> = [] }

pub fn Drafts.new() -> Drafts { Drafts {} }

pub fn Drafts.put(edit self, stored: Shelf, id: PuzzleId, take notes: List<Note>) {
  require notes.size == id.district.junction_count()
  claim @drafts.last() is some(last) and last.id == id and last.notes == notes
  claim every draft in old @drafts {
    draft.id == id or draft.notes == draft.base or @drafts.has(draft)
  }

  // As on the shelf, puzzles that were only looked at don't pile up.
  @drafts.retain(it => it.id != id and not (it.id.is_in_series_of(id) and it.notes == it.base))
  @drafts.push(Draft { id, base: stored.notes(id), notes })
}

pub fn Drafts.lay_on(self, edit shelf: Shelf) {
  // What's saved on any other puzzle stays.
  claim every id: PuzzleId, notes: List<Note> {
    if (old shelf).has_written(id, notes) and @drafts.all(it => it.id != id) {
      shelf.has_written(id, notes)
    }
  }

  for draft in @drafts { shelf.put(draft.id, draft.merged(shelf.notes(draft.id))) }
}

// Where both this tab and another have changed a junction, the other's note is the later one.
fn Draft.merged(self, stored: [Note]) -> List<Note> {
  require stored.size == @base.size
  claim result.size == stored.size

  // A saved note only gives way to this tab's writing over that very note.
  claim every at, note in stored {
    result[at] == note or (note == @base[at] and note != @notes[at])
  }

  // This tab's note only gives way to what another has saved since.
  claim every at, note in @notes { result[at] == note or stored[at] != @base[at] }

  List.filled_by(stored.size, at => if stored[at] == @base[at] { @notes[at] } else { stored[at] })
}
