const through_c = Trip {
  departure: 0,
  arrival: 4,
  stops: [Stop { junction: 2, street: :east_west }],
}

fn say(outcome: Verdict) -> Text { verdict(outcome, through_c, "Rosa") }

expect say(:clash(:too_early(3))) == "Too early: Rosa would arrive by 3, not at 4."
expect say(:clash(:too_late(5))) == "Too late: Rosa couldn’t arrive until 5, but did at 4."
expect say(:clash(:complaint(0))) == "That doesn’t match Rosa’s complaint about C."
expect reckoning(through_c) == "2 blocks, so 2 beats of waiting"
expect reckoning(Trip { ..through_c, departure: 2 }) == "2 blocks, so no waiting"
