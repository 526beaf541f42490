test "the ways through a junction are grouped by when the courier left it" {
  passages = [(4, 6), (5, 5), (5, 6), (6, 6)].map(((reached, left)) => Passage { reached, left })
  expect ways(passages)
    == "met a green at 5 or 6 (beat 5 or 0), or waited from 4 or 5 until 6 (beat 0)"
}
