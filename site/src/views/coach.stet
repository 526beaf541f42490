// The panel under the diagram, which says what to do and gives hints.
import icons { Icon }
import widgets/dialog
import ../game
import ../hint_words
import ../rules/hint { Hint }

pub view Coach() {
  <section class="panel coach" class.hinting={game.hint is not none} aria-label="Hints">
    <p id="advice" role="status">
      if game.hint is some(hint) {
        {hint_words.explain(hint, game.puzzle.trips)}
      } else {
        "Each light gives east–west three beats of green from its starting beat, then north–south three. "
        "Find every start. Drag a strip in the diagram until the courier’s story comes true."
      }
    </p>
    <div class="row">
      // This stays one button, so that it keeps the focus from hint to hint.
      <button class="primary" on.click={game.advance_hint()}>
        <Icon name={icons.lightbulb}/>
        if game.hint is some(hint) { {follow_label(hint)} } else { "Hint" }
      </button>
      <button class="ghost end" on.click={await give_up()}>"Show the solution"</button>
    </div>
  </section>
}

fn give_up() {
  detail = "This fills in every junction and runs the traffic."
  if await dialog.confirm(
    "Show the solution?",
    detail: detail,
    accept: "Show it",
    decline: "Keep trying",
  ) {
    game.show_solution()
  }
}

fn follow_label(hint: Hint) -> Text {
  match hint.advice {
    :deduce(deduction) if deduction.left is [only] => "Fill in {only}"
    :deduce(deduction) if deduction.ruled_out.size > 1 => "Cross them out"
    :deduce(_) => "Cross it out"
    :refute(_) => "Take it back"
    :restore => "Clear the junction"
  }
}
