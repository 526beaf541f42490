const first = PuzzleId { district: :village, number: 1 }

fn blank() -> List<Note> { List.filled(4, Note()) }

fn begun() -> List<Note> {
  var notes = blank()
  notes[0].apply(:fill(2))
  notes
}

test "leafing through puzzles loses no notes" {
  var shelf = Shelf()
  shelf.put(first, begun())
  for steps in 1..300 { shelf.put(first.plus(steps), blank()) }
  expect shelf.notes(first) == begun() and shelf.latest().number == 300
}

test "the latest hundred puzzles of a district are kept" {
  var shelf = Shelf()
  for steps in 0..=100 { shelf.put(first.plus(steps), begun()) }
  expect shelf.notes(first) == blank() and shelf.notes(first.plus(1)) == begun()
}

expect first.plus(-1).plus(1) == first
expect PuzzleId.parse("village", "1") == first
expect PuzzleId.parse("village", each("0", "", "x", "1000000")) is none
