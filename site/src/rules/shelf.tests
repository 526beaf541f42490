import ./folder { Time }

const first = PuzzleId { district: :village, number: 1 }
const first_hard = PuzzleId { ..first, level: :hard }

fn blank() -> List<Note> { List.filled(4, Note()) }

fn begun() -> List<Note> {
  var notes = blank()
  notes[0].apply(:fill(2))
  notes
}

pub fn dated(notes: [Note], time: Time?) -> List<Entry> { notes.map(note => Entry { note, time }) }

// As an older page saves them.
pub fn undated(notes: [Note]) -> List<Entry> { dated(notes, none) }

test "leafing through puzzles loses no notes" {
  var shelf = Shelf()
  shelf.put(first, undated(begun()))
  for steps in 1..300 { shelf.put(first.plus(steps), undated(blank())) }
  expect shelf.notes(first) == begun() and shelf.latest().number == 300
  expect shelf.folders.size == 2
}

test "every puzzle's notes are kept, in this district and in others" {
  var shelf = Shelf()
  (elsewhere, notes) = (PuzzleId { district: :market, number: 1 }, begun() + [Note(), Note()])
  shelf.put(elsewhere, undated(notes))
  for steps in 0..1000 { shelf.put(first.plus(steps), undated(begun())) }
  for steps in 0..1000 { expect shelf.notes(first.plus(steps)) == begun() }
  expect shelf.notes(elsewhere) == notes and shelf.notes(first.plus(1000)) == blank()
}

test "each level has its own notes, and its own puzzle that was only looked at" {
  var shelf = Shelf()
  shelf.put(first, undated(begun()))
  expect shelf.notes(first_hard) == blank() and shelf.latest_in(:village, :hard) == first_hard
  for steps in 1..=3 {
    shelf.put(first_hard.plus(2 * steps), undated(blank()))
    shelf.put(first.plus(steps), undated(blank()))
  }

  expect shelf.latest_in(:village, :hard) == first_hard.plus(6)
  expect shelf.latest_in(:village, :normal) == first.plus(3)
  expect shelf.folders.size == 3 and shelf.notes(first) == begun()
}

// Each number is near one end of the shelf, so that the steps often meet each other.
type Number = Int where 1 <= it <= 4 or 99 <= it <= 103
data Visit { is_village: Bool, number: Number, is_written_on: Bool }

test "a long shelf keeps what a plain list does" (visits: List<Visit>) {
  var shelf = Shelf(), kept = List<Int>()
  for number in 1..=99 {
    shelf.put(PuzzleId { ..first, number }, undated(begun()))
    kept.push(number)
  }

  for visit in visits {
    number = visit.number
    if not visit.is_village {
      shelf.put(PuzzleId { district: :market, number }, undated(begun() + [Note(), Note()]))
      continue
    }

    shelf.put(
      PuzzleId { ..first, number },
      undated(if visit.is_written_on { begun() } else { blank() }),
    )
    kept.retain(other => other != number)
    if visit.is_written_on { kept.push(number) }
    expect shelf.folders.count(it => it.id.district == :village) <= kept.size + 1
    expect shelf.latest_in(:village, :normal).number == number
  }

  for number in 1..=103 {
    expect shelf.notes(PuzzleId { ..first, number })
      == if kept.has(number) { begun() } else { blank() }
  }
}

// Players already have this in their browsers.
test "saved notes are read back, unless they leave a junction no beat" {
  saved = `{"folders":[{"id":{"district":"village","number":1},"notes":[{"filled":2},{},{},{"crossed_out":[0,5]}]}]}`
  shelf = json.decode<Shelf>(saved)
  expect shelf.notes(first).map(note => note.options().size) == [1, 6, 6, 4]
  expect shelf.notes(first)[0].answer() == 2
  expect json.try_decode<Shelf>(saved.replace("[0,5]", "[0,1,2,3,4,5]")) is none
}

test "an erased puzzle keeps its time, in less room than any notes, while others are looked at" {
  var shelf = Shelf()
  shelf.put(first, undated(begun()))
  with_notes = json.encode(shelf)
  shelf.put(first, dated(blank(), 1_800_000_000_000))
  expect json.encode(shelf).size < with_notes.size
  for steps in 1..=3 { shelf.put(first.plus(steps), undated(blank())) }
  read_back = json.decode<Shelf>(json.encode(shelf))
  expect read_back.entries(first) == List.filled(4, Entry { note: Note(), time: 1_800_000_000_000 })
  expect read_back.folders.size == 2
}
