// The sentences in which the page tells of trips.
import ./names
import ./rules/progress
import ./rules/signal { Beat }
import ./rules/trip { Stop, Trip }
import ./rules/verdict { Verdict }

pub fn itinerary(trip: Trip) -> Text {
  (origin, destination) = (names.shops[trip.origin].name, names.shops[trip.destination].name)
  "Left the {origin} at {trip.departure}, reached the {destination} at {trip.arrival}."
}

pub fn reckoning(trip: Trip) -> Text {
  blocks = trip.stops.size + 1
  waiting = trip.waiting()
  lost = if waiting == 0 { "no waiting" } else { "{waiting.with_noun("beat", "beats")} of waiting" }
  "{blocks} blocks, so {lost}"
}

pub fn complaint(stop: Stop) -> Text? {
  junction = names.junction(stop.junction)
  match stop.complaint {
    :nothing => none
    :stopped => "Red at {junction}, of course. I didn’t count how long."
    :waited(1) => "I lost one beat at {junction}."
    :waited(beats) => "I sat at {junction} for {beats} whole beats!"
  }
}

pub fn verdict(outcome: Verdict, trip: Trip, courier: Str) -> Text {
  match outcome {
    :open | :telling => "{courier}’s trip is still possible."
    :explained => "Your timings explain {courier}’s trip."
    :clash(:too_early(latest)) =>
      "Too early: {courier} would arrive by {latest}, not at {trip.arrival}."
    :clash(:too_late(earliest)) =>
      "Too late: {courier} couldn’t arrive until {earliest}, but did at {trip.arrival}."
    :clash(:complaint(stop)) =>
      "That doesn’t match {courier}’s complaint about {names.junction(trip.stops[stop].junction)}."
    :clash(:mismatch) => "{courier} couldn’t ride as reported and arrive at just {trip.arrival}."
  }
}

// The diagram, for someone who can't see it.
pub fn windows(trip: Trip, options: [List<Beat>]) -> Text {
  band = progress.by_report(trip, options) else return "No ride matches the report."
  (earliest, latest) = (band.earliest(), band.latest())
  var parts = List<Text>()
  for at, stop in trip.stops {
    span = if earliest[at] == latest[at] {
      "at {latest[at]}"
    } else {
      "from {earliest[at]} to {latest[at]}"
    }

    parts.push("{names.junction(stop.junction)} {span}")
  }

  "Reaches {parts.join(", ")}."
}
