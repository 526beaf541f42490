// Going round the list of reports, past those that are set aside.

pub type Direction = next | previous

// How many steps lead from one report to another, where the first follows the last.
spec fn steps_between(from: Int, to: Int, count: Int, direction: Direction) -> Int {
  ahead = if direction == :next { to - from } else { from - to }
  if ahead < 0 { ahead + count } else { ahead }
}

// The nearest other report that isn't set aside.
pub fn turn(from: Size, count: Size, aside: Set<Size>, direction: Direction) -> Size? {
  require from < count
  claim (result is none) == every other in 0..count { other == from or aside.has(other) }
  claim if result is some(to) { to < count and to != from and not aside.has(to) }

  // No whole report is ever passed over.
  claim if result is some(to) {
    every other in 0..count {
      other == from
        or aside.has(other)
        or steps_between(from, other, count, direction) >= steps_between(from, to, count, direction)
    }
  }

  for steps in 1..count {
    invariant every other in 0..count {
      other == from or aside.has(other) or steps_between(from, other, count, direction) >= steps
    }

    to = (if direction == :next { from + steps } else { from - steps }).floor_mod(count)
    if not aside.has(to) { return to }
  }

  none
}
