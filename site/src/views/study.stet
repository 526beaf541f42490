// The selected courier's report in full.
import ../draw/colors
import ../game
import ../names
import ../rules/verdict { judge }
import ../words
import ./plot { Plot }

pub view Study() {
  live name = names.courier(game.courier)
  live verdict = judge(game.trip, game.tried_options)
  live complaints = game.trip.stops.filter_map(words.complaint)

  <section class="panel study" aria-label="Selected trip">
    <header>
      <h2 style.color={colors.courier(game.courier)}>"{@name}’s trip"</h2>
      // This stays one button, so that it keeps the focus.
      <button class="small" on.click={game.toggle_aside()}>
        if game.is_trip_aside { "Bring back" } else { "Set aside" }
      </button>
      <p class="reckoning">{words.reckoning(game.trip)}</p>
    </header>
    <p class="itinerary">
      {words.itinerary(game.trip)}
      if not @complaints.is_empty() { " " <q>{@complaints.join(" ")}</q> }
    </p>
    <Plot/>
    <p
      class="verdict"
      role="status"
      class.explained={@verdict == :explained}
      class.clash={@verdict is :clash(_)}
    >
      if game.trial is some(trial) { "Trying {trial.beat} at {names.junction(trial.junction)}. " }
      {words.verdict(@verdict, game.trip, @name)}
    </p>
  </section>
}
