// What the player has written at one junction.
import json { Json }
import ./signal { Beat, all_beats, never_repeats }

// A beat that's filled in hides the crossings-out and keeps them, so a guess can be taken back.
pub type Note { filled: Beat? = none, crossed_out: List<Beat> = [] }
  claim any beat in all_beats { not @crossed_out.has(beat) }

pub Note is Json

// What the player can do to a note.
pub type Change = fill(Beat) | toggle_fill(Beat) | toggle_cross(Beat) | clear

pub fn Note.new() -> Note { Note {} }

// The beat is the one that's filled in, or else none is and this one isn't crossed out.
pub spec fn Note.allows(self, beat: Beat) -> Bool {
  @filled == beat or (@filled is none and not @crossed_out.has(beat))
}

pub spec fn Note.allows_only(self, beat: Beat) -> Bool {
  every other: Beat { @allows(other) == (other == beat) }
}

pub fn Note.options(self) -> List<Beat> {
  claim not result.is_empty()
  claim every beat: Beat { result.has(beat) == @allows(beat) }
  claim never_repeats(result)

  if @filled is some(beat) { [beat] } else { all_beats.filter(beat => not @crossed_out.has(beat)) }
}

pub fn options_of(notes: [Note]) -> List<List<Beat>> {
  claim result.size == notes.size
  claim every at, note in notes {
    result[at].size > 0 and every beat: Beat { result[at].has(beat) == note.allows(beat) }
  }

  notes.map(note => note.options())
}

// Crossing out five beats is as good as filling in the sixth.
pub fn Note.answer(self) -> Beat? {
  claim every beat: Beat { (result == beat) == @allows_only(beat) }

  if @options() is [only] { only } else { none }
}

pub fn Note.is_crossed_out(self, beat: Beat) -> Bool { @crossed_out.has(beat) and @filled != beat }

pub fn Note.can_cross_out(self, beat: Beat) -> Bool {
  all_beats.any(other => other != beat and not @crossed_out.has(other))
}

pub fn Note.apply(edit self, change: Change) {
  claim if change is :fill(beat) { @answer() == beat }

  match change {
    :toggle_fill(beat) if @filled == beat => @filled = none
    :fill(beat) | :toggle_fill(beat) => @filled = beat
    :toggle_cross(beat) if @is_crossed_out(beat) => @crossed_out.retain(other => other != beat)
    :toggle_cross(beat) => @cross_out(beat)
    :clear => self = Note()
  }
}

pub fn Note.cross_out(edit self, beat: Beat) {
  claim every other: Beat {
    if other != beat and (old self).allows(other) { @allows(other) }
  }

  claim if (old self).can_cross_out(beat) { not @allows(beat) }
  claim if not (old self).allows_only(beat) {
    every other: Beat {
      @allows(other) == (other != beat and (old self).allows(other))
    }
  }

  if not @can_cross_out(beat) { return }
  if @filled == beat { @filled = none }
  if not @crossed_out.has(beat) { @crossed_out.push(beat) }
}
