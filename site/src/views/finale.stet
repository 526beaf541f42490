// Takes the coach's place once the puzzle is solved, and controls the run of the traffic.
import icons { Icon }
import ../game
import ../replay

pub view Finale() {
  <section class="panel finale" aria-label="Solved">
    <header>
      <h2 role="status">"Every light is back in time."</h2>
      <p class="dim" id="clock">
        "Time {replay.time.floor().to_fixed(0)} · {replay.delivered} of {game.puzzle.trips.size} delivered"
      </p>
    </header>
    <input
      type="range"
      aria-label="Time"
      min="0"
      max={replay.end}
      step="0.125"
      value={replay.time}
      on.input={replay.seek(value)}
      on.keydown={if event.key.starts_with("Arrow") { event.stop_propagation() }}
    />
    <div class="row">
      <button on.click={replay.toggle()}>
        <Icon name={if replay.is_playing { icons.pause } else { icons.play }}/>
        if replay.is_playing { "Pause" } else { "Run the traffic" }
      </button>
      <button class="primary end" on.click={game.open(game.id.plus(1))}>
        "Next puzzle"<Icon name={icons.arrow_right}/>
      </button>
    </div>
  </section>
}
