// The notes in the browser's storage, which every tab shares, and those of this tab's that haven't
// found room there yet.
import json
import storage
import ./rules/drafts { Drafts }
import ./rules/level { Level }
import ./rules/note { Note }
import ./rules/puzzle_id { PuzzleId }
import ./rules/shelf { Shelf }

// Hard has a key of its own. A tab that still runs the page from before there were levels would
// take Hard's notes for Normal's, and save them as that.
const normal_key = "couriers-red-lights"
const hard_key = "couriers-red-lights-hard"

live normal_slot = storage.slot(normal_key, Shelf())
live hard_slot = storage.slot(hard_key, Shelf())
live level_slot = storage.slot("couriers-red-lights-level", Level.normal, shows_notice: false)

var drafts = Drafts()

pub helper other_tabs(on.save) {
  // This hears of every key that starts with Normal's.
  live watch = storage.watch(normal_key, on.outside_change: on.save())
}

// As the page starts, the slots have just been read, and there are no drafts.
fn shelf_at_start(level: Level) -> Shelf {
  if level == :hard { @hard_slot.value } else { @normal_slot.value }
}

pub fn last_puzzle_at_start() -> PuzzleId { shelf_at_start(@level_slot.value).latest() }

pub fn notes_at_start(id: PuzzleId) -> List<Note> { shelf_at_start(id.level).notes(id) }

// What the browser has now, with this tab's drafts laid on top.
pub fn current_shelf() -> Shelf {
  var shelf = read_both_slots()
  @drafts.lay_on(edit shelf, Clock.now().ms())
  shelf
}

// Saves that `id` is the open puzzle, and its notes at the junctions that have just been `written`.
// With no room, that stays in the drafts, and the next save tries again.
pub fn save(id: PuzzleId, notes: [Note], written: [Size] = []) {
  var shelf = read_both_slots()
  now = Clock.now().ms()
  @drafts.put(shelf, id, notes, written, now)
  @drafts.lay_on(edit shelf, now)
  write_slot(@normal_slot, shelf.part_for(:normal))
  write_slot(@hard_slot, shelf.part_for(:hard))
  @level_slot.set(id.level)
  if not (@normal_slot.has_failed or @hard_slot.has_failed) { @drafts = Drafts() }
}

fn read_both_slots() -> Shelf {
  read_slot(@normal_slot, normal_key).joined(read_slot(@hard_slot, hard_key))
}

// After a failed save a slot no longer follows the browser, so its key is read here.
fn read_slot(slot: storage.slot<Shelf>, key: Str) -> Shelf {
  if slot.has_failed {
    text = Storage.get(:local, key) else return Shelf()
    return json.try_decode<Shelf>(text) else Shelf()
  }

  slot.read_again()
  slot.value
}

// The slot's `change` won't do, since it fails for good if another tab saves after a failure.
fn write_slot(slot: storage.slot<Shelf>, shelf: Shelf) {
  if slot.has_failed or shelf != slot.value { slot.set(shelf) }
}
