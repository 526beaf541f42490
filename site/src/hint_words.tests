import ./rules/trip { Stop }

test "the ways through a junction are grouped by when the courier left it" {
  passages = [(4, 6), (5, 5), (5, 6), (6, 6)].map(((reached, left)) => Passage { reached, left })
  expect ways(passages)
    == "met a green at 5 or 6 (beat 5 or 0), or waited from 4 or 5 until 6 (beat 0)"
}

test "a hint names the beats that go, and not those that stay" {
  stops: List<Stop> = [
    Stop { junction: 4, street: :north_south },
    Stop { junction: 1, street: :east_west },
  ]
  trip = Trip { departure: 0, arrival: 4, stops }
  passages: List<Passage> = [Passage { reached: 2, left: 3 }, Passage { reached: 3, left: 3 }]
  deduction = Deduction { trip: 1, stop: 1, ruled_out: [0, 4, 5], left: [1, 2, 3], passages }
  expect explain(Hint { junction: 1, advice: :deduce(deduction) }, [
    Trip { ..trip, stops: [] },
    trip,
  ])
    == "Theo came to B on the east–west street, and must have met a green at 3, or waited from 2 until 3. So B can’t start on 0, 4 or 5."
}
