// The clock by which all the traffic runs together, once the puzzle is solved.
import ./game

const beat_ms = 750.0

pub var time = 0.0
pub var is_playing = false

// The run goes on for a beat after the last arrival, to let it be seen.
pub live end = F64((game.puzzle.trips.map(trip => trip.arrival).max() else 0) + 1)
pub live delivered = game.puzzle.trips.count(trip => F64(trip.arrival) <= @time)
pub live shown_time: F64? = if game.is_solved { @time } else { none }

task start_when_solved {
  restart on game.is_solved, game.puzzle

  @time = 0.0
  @is_playing = game.is_solved and not Window.matches_media("(prefers-reduced-motion: reduce)")
}

task tick {
  run while @is_playing

  var last_frame = await Window.next_frame()
  while @time < @end {
    now = await Window.next_frame()

    // A hidden tab gets no frames, and shouldn't skip ahead when it's shown again.
    @time = min(@time + min(now - last_frame, 250.0) / beat_ms, @end)
    last_frame = now
  }

  @is_playing = false
}

pub fn toggle() {
  if @time >= @end { @time = 0.0 }
  @is_playing = not @is_playing
}

pub fn seek(to: F64) { (@time, @is_playing) = (to, false) }
