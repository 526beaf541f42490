const village = PuzzleId { district: :village, number: 1 }

fn saved(lists: Str) -> Folder {
  json.decode<Folder>(`{"id":{"district":"village","number":1},` + lists + "}")
}

fn read_back(folders: [Folder]) -> List<(Beat?, Time?)> {
  unpack(folders, village).map(entry => (entry.note.answer(), entry.time))
}

test "a list that doesn't fit the district reads as blank, and the other still counts" {
  expect read_back([saved(`"notes":[{"filled":2}],"times":[7]`)])
    == [(none, 7), (none, 7), (none, 7), (none, 7)]
  expect read_back([saved(`"notes":[{"filled":2},{},{},{}],"times":[7,8]`)])
    == [(2, none), (none, none), (none, none), (none, none)]
}

// The page never saves that, but text that was edited by hand could have it.
test "of a puzzle's two folders, the first gives the times, and the first that has notes gives those" {
  folders = [saved(`"notes":[],"times":[7]`), saved(`"notes":[{"filled":2},{},{},{}],"times":[8]`)]
  expect read_back(folders) == [(2, 7), (none, 7), (none, 7), (none, 7)]
}
