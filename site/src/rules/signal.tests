test "a signal that starts on 4 is green for east–west on beats 4, 5 and 0" {
  expect all_beats.filter(time => is_green(4, :east_west, time)) == [0, 4, 5]
  expect all_beats.filter(time => is_green(4, :north_south, time)) == [1, 2, 3]
}

test "the wait counts down to the green, in every cycle" {
  expect all_beats.map(time => wait_for_green(4, :east_west, time)) == [0, 3, 2, 1, 0, 0]
  expect all_beats.map(time => wait_for_green(4, :north_south, beat_at(time + 12)))
    == [1, 0, 0, 0, 3, 2]
}

test "a light is known where all the remaining starts agree" {
  lights = all_beats.map(now => light_at([0, 1], :east_west, now))
  expect lights == [:unknown, :green, :green, :unknown, :red, :red]
}
