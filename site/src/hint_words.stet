// Puts a hint into words.
import ./names { series }
import ./rules/hint { Deduction, Hint, Refutation }
import ./rules/progress { Passage }
import ./rules/signal { beat_at, cycle }
import ./rules/trip { Trip }

pub fn explain(hint: Hint, trips: [Trip]) -> Text {
  junction = names.junction(hint.junction)
  match hint.advice {
    :deduce(deduction) =>
      "{reason(deduction, trips[deduction.trip], junction)} {conclusion(deduction, junction)}"
    :refute(refutation) => rebuttal(refutation, junction)
    :restore => "You’ve crossed out a beat at {junction} that no trip rules out."
  }
}

fn reason(deduction: Deduction, trip: Trip, junction: Str) -> Text {
  courier = names.courier(deduction.trip)
  street = trip.stops[deduction.stop].street
  passage = "{courier} came to {junction} on the {street.label} street, and must have {ways(deduction.passages)}."
  match street {
    :east_west => passage
    :north_south => "{passage} North–south turns green three beats after the start."
  }
}

fn ways(passages: [Passage]) -> Text {
  var choices = List<Text>()
  unhindered = passages.filter(it => it.reached == it.left).map(it => it.left)
  if not unhindered.is_empty() { choices.push("met a green at {times(unhindered)}") }

  waits = passages.filter(it => it.reached < it.left)
  for left in Set.of(waits.map(it => it.left)) {
    since = waits.filter(it => it.left == left).map(it => it.reached)
    choices.push("waited from {series(since, "or")} until {times([left])}")
  }

  choices.join(", or ")
}

fn times(moments: [Int]) -> Text {
  beats = moments.map(time => Int(beat_at(time)))
  listed = series(moments, "or")
  if beats == moments { listed } else { "{listed} (beat {series(beats, "or")})" }
}

// The trip may allow beats that the player has already crossed out, so it gets no credit for those.
fn conclusion(deduction: Deduction, junction: Str) -> Text {
  denial = "So {junction} can’t start on {series(deduction.ruled_out, "or")}"
  [only] = deduction.left else return "{denial}."
  if deduction.ruled_out.size == cycle - 1 { return "That rules out every start but {only}." }
  "{denial}, which leaves {only}."
}

fn rebuttal(refutation: Refutation, junction: Str) -> Text {
  (courier, beat) = (names.courier(refutation.trip), refutation.beat)
  if refutation.is_evident {
    return "{courier}’s trip rules out your {beat} at {junction}."
  }

  "Your {beat} at {junction} is wrong. {courier}’s trip rules it out, once you know more of the route."
}
