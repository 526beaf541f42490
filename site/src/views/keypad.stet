// Fills in and crosses out the beats of the selected junction.
import icons { Icon }
import ../game
import ../keys
import ../names
import ../rules/note { Note }
import ../rules/signal { Beat, all_beats }

pub view Keypad() {
  live note = game.notes[game.junction]

  <section class="panel keypad" aria-label="Starting beat">
    <header>
      <h2>"Junction {names.junction(game.junction)}"</h2>
      <div class="prompt" class.crossing={keys.is_crossing}>
        <p class="dim">"East–west green from…"</p>
        <p role="status">
          if keys.is_crossing { "Crossing out: type a beat" }
        </p>
      </div>
      <button class="ghost small" disabled={@note == Note()} on.click={game.write(:clear)}>
        "Clear"
      </button>
    </header>
    <div class="beats">
      for beat in all_beats { <BeatKeys beat={beat} note={@note}/> }
    </div>
  </section>
}

view BeatKeys(beat: Beat, note: Note) {
  <div class="beat" class.crossed={note.is_crossed_out(beat)}>
    <button
      class="fill"
      aria-label="Start on {beat}"
      aria-pressed={note.answer() == beat}
      on.click={game.write(:toggle_fill(beat))}
      on.pointerenter={if not event.touch { game.try_out(game.junction, beat) }}
      on.pointerleave={game.end_trial()}
    >
      "{beat}"
    </button>
    <button
      class="cross"
      aria-label="Cross out {beat}"
      aria-pressed={note.is_crossed_out(beat)}
      disabled={not note.can_cross_out(beat)}
      on.click={game.write(:toggle_cross(beat))}
    >
      <Icon name={icons.x}/>
    </button>
  </div>
}
