// The panel under the diagram, which says what to do and gives hints.
import icons { Icon }
import widgets/dialog
import ../game
import ../hint_words
import ../rules/hint { Hint }
import ../rules/puzzle_id { first_puzzle }

pub view Coach() {
  live is_first_move = game.id == first_puzzle and game.is_blank and game.courier == 0

  <section class="panel coach" class.hinting={game.hint is not none} aria-label="Hints">
    <p id="advice" role="status">
      if game.hint is some(hint) {
        {hint_words.explain(hint, game.puzzle.trips)}
      } else if @is_first_move {
        <strong>
          "The traffic lights’ timings are lost. Work them out from the couriers’ trips. "
        </strong>
        "Rosa waited at A until time 4, so that’s when her light turned green. Press A’s strip in the diagram there."
      } else {
        "East–west is green for three beats from a light’s start, then north–south for three. "
        "Drag a strip in the diagram to try a start, and cross out the ones that a trip rules out."
      }
    </p>
    <div class="row">
      // This stays one button, so that it keeps the focus from hint to hint.
      <button class="primary" on.click={game.advance_hint()}>
        <Icon name={icons.lightbulb}/>
        if game.hint is some(hint) { {follow_label(hint)} } else { "Hint" }
      </button>
      <button class="ghost end" on.click={await give_up()}>"Show the solution"</button>
    </div>
  </section>
}

fn give_up() {
  detail = "This fills in every junction and runs the traffic."
  if await dialog.confirm(
    "Show the solution?",
    detail: detail,
    accept: "Show it",
    decline: "Keep trying",
  ) {
    game.show_solution()
  }
}

fn follow_label(hint: Hint) -> Text {
  match hint.advice {
    :deduce(deduction) if deduction.left is [only] => "Fill in {only}"
    :deduce(deduction) if deduction.ruled_out.size > 1 => "Cross them out"
    :deduce(_) => "Cross it out"
    :refute(_) => "Take it back"
    :restore => "Clear the junction"
  }
}
