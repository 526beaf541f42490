// What this tab has done since its last save that worked. Other tabs may have saved since then, so
// it's kept apart, to be laid on top of whatever the browser has.
import ./folder { Entry, Time }
import ./note { Note }
import ./puzzle_id { PuzzleId }
import ./shelf { Shelf }

// A note that isn't saved yet. `base` is the saved one that it's known to be later than.
data Edit { note: Note, time: Time, base: Entry }

// There's a place in `edits` for each junction.
type Draft { id: PuzzleId, edits: List<Edit?> }
  claim @edits.size == @id.district.junction_count()

// The puzzle that was used most recently is last.
pub type Drafts { drafts: List<Draft> = [] }

pub fn Drafts.new() -> Drafts { Drafts {} }

// Records that the puzzle is open, and what has just been written at `junctions`, if anything. A
// note counts even if it's the one that was showing, since another tab may have an unsaved one.
pub fn Drafts.put(
  edit self,
  stored: Shelf,
  id: PuzzleId,
  notes: [Note],
  junctions: [Size],
  now: Time,
) {
  require notes.size == id.district.junction_count()
  claim @drafts.last() is some(last) and last.id == id and every at, note in notes {
    if junctions.has(at) {
      last.edits[at] == Edit { note, time: now, base: stored.entries(id)[at] }
    } else {
      last.edits[at] == (old self).edits_on(id)[at]
    }
  }

  claim every draft in old @drafts { draft.id == id or draft.is_empty() or @drafts.has(draft) }

  (saved, earlier) = (stored.entries(id), @edits_on(id))
  edits = List.filled_by(notes.size, at => if junctions.has(at) {
    some(Edit { note: notes[at], time: now, base: saved[at] })
  } else {
    earlier[at]
  })

  // As on the shelf, puzzles that were only looked at don't pile up.
  @drafts.retain(it => it.id != id and not (it.id.is_in_series_of(id) and it.is_empty()))
  @drafts.push(Draft { id, edits })
}

fn Drafts.edits_on(self, id: PuzzleId) -> List<Edit?> {
  draft = @drafts.first_where(it => it.id == id)
    else return List.filled(id.district.junction_count(), none)
  draft.edits
}

fn Draft.is_empty(self) -> Bool { @edits.all(it => it is none) }

// Puts each draft's puzzle on the shelf, in the order they were used, with the later of the unsaved
// and the saved note at each junction. An unsaved note that gives way is forgotten, so that it
// can't come back.
pub fn Drafts.lay_on(edit self, edit shelf: Shelf, now: Time) {
  // What's saved on any other puzzle stays.
  claim every id: PuzzleId, notes: List<Note> {
    if (old shelf).has_written(id, notes) and (old @drafts).all(it => it.id != id) {
      shelf.has_written(id, notes)
    }
  }

  for edit draft in @drafts {
    merged = draft.merge(shelf.entries(draft.id), now)
    shelf.put(draft.id, merged)
  }
}

fn Draft.merge(edit self, stored: [Entry], now: Time) -> List<Entry> {
  require stored.size == @edits.size
  claim result.size == stored.size and @id == old @id

  // Each junction has this tab's note, with its own time, or else the saved one and no edit.
  claim every at, saved in stored {
    match @edits[at] {
      some(kept) => (old @edits)[at] is some(made)
        and kept == Edit { ..made, base: saved }
        and result[at] == Entry { note: made.note, time: made.time }
      none => result[at] == saved
    }
  }

  // A note that this tab hasn't seen only gives way to one that's known to be later.
  claim every at, saved in stored {
    if (old @edits)[at] is some(made) and result[at] != saved {
      if saved.time is some(time) {
        saved == made.base or time < made.time
      } else {
        saved.note == made.base.note
      }
    }
  }

  // This tab's note is kept if nothing was saved since, or only something earlier.
  claim every at, saved in stored {
    if (old @edits)[at] is some(made) {
      if saved == made.base or (saved.time is some(time) and time < made.time <= now) {
        result[at].note == made.note
      }
    }
  }

  @edits = List.filled_by(stored.size, at => match @edits[at] {
    some(made) if made.is_later_than(stored[at], now) => some(Edit { ..made, base: stored[at] })
    else => none
  })

  List.filled_by(stored.size, at => match @edits[at] {
    some(kept) => Entry { note: kept.note, time: kept.time }
    none => stored[at]
  })
}

// Where there's no telling, it isn't.
fn Edit.is_later_than(self, saved: Entry, now: Time) -> Bool {
  match saved.time {
    // A tab that runs an older page drops the times when it saves, even where it changes nothing.
    none => saved.note == @base.note

    // If this is still to come, the clock has been put back, and the times can't be compared.
    some(time) => saved == @base or time < @time <= now
  }
}
