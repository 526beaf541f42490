const first = PuzzleId { district: :village, number: 1 }
const first_hard = PuzzleId { ..first, level: :hard }

expect first.plus(-1).plus(1) == first
expect PuzzleId.parse("village", "1", each("", "normal", "fiendish", "Hard")) == first
expect PuzzleId.parse("village", "1", "hard") == first_hard
expect PuzzleId.parse("village", each("0", "", "x", "1000000"), each("", "hard")) is none
