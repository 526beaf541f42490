import ./rules/verdict { judge }

const through_c = Trip {
  departure: 0,
  arrival: 4,
  stops: [Stop { junction: 2, street: :east_west }],
}

fn say(outcome: Verdict) -> Text { verdict(outcome, through_c, "Rosa") }

expect say(:clash(:too_early(3))) == "Too early: Rosa would arrive by 3, not at 4."
expect say(:clash(:too_late(5))) == "Too late: Rosa couldn’t arrive until 5, but did at 4."
expect say(:clash(:complaint(0))) == "That doesn’t match Rosa’s complaint about C."
expect say(:clash(:mismatch)) == "Rosa couldn’t ride as reported and arrive at just 4."
expect say(each(Verdict.open, Verdict.telling)) == "Rosa’s trip is still possible."
expect say(:explained) == "Your timings explain Rosa’s trip."
expect reckoning(through_c) == "2 blocks, so 2 beats of waiting"
expect reckoning(Trip { ..through_c, departure: 2 }) == "2 blocks, so no waiting"

test "a contradiction names the junction whose complaint it's about, wherever that comes" {
  stops: List<Stop> = [
    Stop { junction: 5, street: :east_west, complaint: :stopped },
    Stop { junction: 4, street: :east_west },
    Stop { junction: 1, street: :north_south, complaint: :waited(2) },
  ]
  trip = Trip { departure: 0, arrival: 7, stops }

  // She waits at F until 2, meets a green at E on 3, and is at B on 4, where she'd wait just one.
  options: List<List<Beat>> = [[0], [2], [0], [0], [3], [2]]
  expect verdict(judge(trip, options), trip, "Rosa")
    == "That doesn’t match Rosa’s complaint about B."
}
