// A traffic signal. Every one repeats the same cycle, and they differ only in where it starts.

pub const cycle = 6
pub const half_cycle = 3

// A place in the cycle. A signal's starting beat is the one on which east–west turns green.
pub type Beat = Int where 0 <= it < cycle
pub type Wait = Int where 0 <= it <= half_cycle

pub const all_beats: List<Beat> = [0, 1, 2, 3, 4, 5]
pub const all_waits: List<Wait> = [0, 1, 2, 3]

pub spec fn never_repeats(beats: [Beat]) -> Bool {
  every later in 0..beats.size {
    every earlier in 0..later { beats[earlier] != beats[later] }
  }
}

pub table Street | label: Str {
  east_west      | "east–west"
  north_south    | "north–south"
}

// Time is counted in beats, and the cycle begins again at every sixth.
pub fn beat_at(time: Int) -> Beat {
  claim (time - result) % 6 == 0

  time.floor_mod(cycle)
}

pub fn is_green(start: Beat, street: Street, now: Beat) -> Bool {
  is_first_half = beat_at(now - start) < half_cycle
  is_first_half == (street == :east_west)
}

// How long a courier who reaches the signal on the beat `now` has to stand there.
pub fn wait_for_green(start: Beat, street: Street, now: Beat) -> Wait {
  // Nobody runs a red light, and nobody lingers at a green one.
  claim is_green(start, street, (now + result) % 6)
  claim every waited in 0..result { not is_green(start, street, (now + waited) % 6) }

  turns_green = if street == :east_west { start } else { start + half_cycle }
  since_green = beat_at(now - turns_green)
  if since_green < half_cycle { 0 } else { cycle - since_green }
}

// The starting beat that turns `street` green on the beat `now`.
pub fn start_for_green(street: Street, now: Beat) -> Beat {
  claim is_green(result, street, now) and not is_green(result, street, (now + 5) % 6)

  if street == :east_west { now } else { beat_at(now + half_cycle) }
}

pub type Light = green | red | unknown

// What a signal shows, if all that's known is that it starts on one of `starts`.
pub fn light_at(starts: [Beat], street: Street, now: Beat) -> Light {
  claim (result == :green) == every start in starts { is_green(start, street, now) }
  claim if starts.size > 0 {
    (result == :red) == every start in starts { not is_green(start, street, now) }
  }

  greens = starts.count(start => is_green(start, street, now))
  if greens == starts.size { :green } else if greens == 0 { :red } else { :unknown }
}

pub proof fn streets_share_the_cycle(start: Beat, now: Beat) {
  // The two streets are never green together, and never red together.
  claim is_green(start, :east_west, now) != is_green(start, :north_south, now)
  claim every later in 0..6 {
    is_green(start, :east_west, (start + later) % 6) == (later < 3)
  }
}
