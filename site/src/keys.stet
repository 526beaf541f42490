// The keyboard's shortcuts.
import browser
import widgets/shortcuts { Command, Listener }
import ./game
import ./rules/note { Change }
import ./rules/rota { Direction }
import ./rules/signal { Beat, all_beats }
import ./rules/town { Spot }

pub type Deed =
  | write(Change)
  | toggle_crossing
  | move(east: Int, south: Int)
  | turn_report(Direction)
  | toggle_aside
  | hint
  | undo
  | redo

const general: List<Command<Deed>> = [
  Command { id: :write(:clear), label: "Clear the junction", keys: "backspace" },
  Command { id: :turn_report(:next), label: "Next report", keys: "n" },
  Command { id: :turn_report(:previous), label: "Previous report", keys: "p" },
  Command { id: :toggle_aside, label: "Set the report aside, or bring it back", keys: "s" },
  Command { id: :hint, label: "Get a hint, or follow it", keys: "h" },
  Command { id: :undo, label: "Undo", keys: "mod+z" },
  Command { id: :redo, label: "Redo", keys: "mod+shift+z" },
]

const arrows: List<Command<Deed>> = [
  Command { id: :move(1, 0), label: "Go east, and so on", keys: "right" },
  Command { id: :move(-1, 0), label: "Go west", keys: "left" },
  Command { id: :move(0, -1), label: "Go north", keys: "up" },
  Command { id: :move(0, 1), label: "Go south", keys: "down" },
]

fn fill_in(beat: Beat) -> Command<Deed> {
  Command {
    id: :write(:toggle_fill(beat)),
    label: "Fill in a beat, such as {beat}",
    keys: "{beat}",
  }
}

fn cross_out(beat: Beat) -> Command<Deed> {
  Command { id: :write(:toggle_cross(beat)), label: "Cross it out", keys: "{beat}" }
}

const x_key = Command<Deed> { id: :toggle_crossing, label: "Start or stop crossing out", keys: "x" }
const commands = all_beats.map(fill_in) + [x_key] + arrows + general
const commands_after_x = all_beats.map(cross_out) + [x_key] + arrows + general

// The help lets one beat and one arrow stand for the rest.
pub const summary: List<Command<Deed>> =
  [fill_in(3), Command { ..cross_out(3), keys: "x 3" }, arrows[0]] + general

// Some keyboards need one of these to type a digit.
const modifiers: List<Text> = ["Shift", "Control", "Alt", "AltGraph", "Meta"]

var listener = Listener()

// Whether x is waiting for its digit.
pub var is_crossing = false

// These end the wait wherever they land. The time slider keeps its arrows from `press`, a tooltip
// keeps an Escape, and a screen reader's click may come with no pointer.
task end_crossing {
  window.on_keydown(event => {
    if event.key == "Escape" or event.key.starts_with("Arrow") { @is_crossing = false }
  }, capture: true)

  window.on_pointerdown(_ => @is_crossing = false, capture: true)
  window.on_click(_ => @is_crossing = false, capture: true)
}

pub fn press(event: KeyEvent) {
  if modifiers.has(event.key) { return }
  pressed = @listener.press(event, if @is_crossing { commands_after_x } else { commands })
  if not event.repeat {
    @is_crossing = pressed is some(:toggle_crossing) and not @is_crossing
  }

  deed = pressed else return

  // A second press undoes the first, or follows a hint, so holding the key mustn't count as one.
  if event.repeat and deed is :write(_) | :toggle_aside | :hint { return }
  match deed {
    :write(change) => game.write(change)
    :toggle_crossing => {}
    :move(east, south) => move(east, south)
    :turn_report(direction) => turn_report(direction)
    :toggle_aside => game.toggle_aside()
    :hint => game.advance_hint()
    :undo => game.step_back()
    :redo => game.step_forward()
  }
}

fn turn_report(direction: Direction) {
  next = rota.turn(game.courier, game.puzzle.trips.size, game.aside, direction) else return
  game.select_courier(next)
}

fn move(east: Int, south: Int) {
  junctions = game.id.district.junctions()
  here = junctions[game.junction]
  next = junctions.find(Spot { column: here.column + east, row: here.row + south }) else return
  game.select_junction(next)
  Window.focus("junction-{next}")
}
