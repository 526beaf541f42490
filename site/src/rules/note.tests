fn changed(changes: [Change]) -> Note {
  var note = Note()
  for change in changes { note.apply(change) }
  note
}

test "taking back a guess brings back the crossings-out" {
  expect changed([:toggle_cross(1), :toggle_fill(4)]).options() == [4]
  expect changed([:toggle_cross(1), :toggle_fill(4), :toggle_fill(4)]).options() == [0, 2, 3, 4, 5]
}

test "the last beat can't be crossed out, and is the answer" {
  expect changed(all_beats.map(beat => Change.toggle_cross(beat))).answer() == 5
}

expect changed([:fill(4), :fill(4)]).answer() == 4
expect changed([:fill(4), :toggle_cross(4)]).options() == [0, 1, 2, 3, 5]
expect not changed([:toggle_cross(4), :fill(4)]).is_crossed_out(4)
expect changed([:toggle_cross(2), :toggle_cross(2)]) == Note()
expect changed([:toggle_cross(2), :fill(3), :clear]) == Note()
