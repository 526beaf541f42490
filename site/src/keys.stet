// The keyboard's shortcuts.
import widgets/shortcuts { Command, Listener }
import ./game
import ./rules/note { Mark }
import ./rules/signal { Beat, all_beats }
import ./rules/town { Spot }

pub type Deed = write(Mark) | move(east: Int, south: Int) | turn_report(Int) | hint | undo | redo

const general: List<Command<Deed>> = [
  Command { id: :write(:clear), label: "Clear the junction", keys: "backspace" },
  Command { id: :turn_report(1), label: "Next report", keys: "n" },
  Command { id: :turn_report(-1), label: "Previous report", keys: "p" },
  Command { id: :hint, label: "Get a hint, or follow it", keys: "h" },
  Command { id: :undo, label: "Undo", keys: "mod+z" },
  Command { id: :redo, label: "Redo", keys: "mod+shift+z" },
]

const arrows: List<Command<Deed>> = [
  Command { id: :move(1, 0), label: "Go east, and so on", keys: "right" },
  Command { id: :move(-1, 0), label: "Go west", keys: "left" },
  Command { id: :move(0, -1), label: "Go north", keys: "up" },
  Command { id: :move(0, 1), label: "Go south", keys: "down" },
]

fn for_beat(beat: Beat) -> List<Command<Deed>> {
  [
    Command {
      id: :write(:toggle_fill(beat)),
      label: "Fill in a beat, such as {beat}",
      keys: "{beat}",
    },
    Command { id: :write(:toggle_cross(beat)), label: "Cross it out", keys: "x {beat}" },
  ]
}

const commands = all_beats.flat_map(for_beat) + arrows + general

// The help lets one beat and one arrow stand for the rest.
pub const summary = for_beat(3) + [arrows[0]] + general

var listener = Listener()

pub fn press(event: KeyEvent) {
  deed = @listener.press(event, commands) else return

  // A second press takes a mark back, or follows a hint, so holding the key mustn't count as one.
  if event.repeat and deed is :write(_) | :hint { return }
  match deed {
    :write(mark) => game.write(mark)
    :move(east, south) => move(east, south)
    :turn_report(step) =>
      game.select_courier((game.courier + step).floor_mod(game.puzzle.trips.size))
    :hint => game.advance_hint()
    :undo => game.step_back()
    :redo => game.step_forward()
  }
}

fn move(east: Int, south: Int) {
  junctions = game.id.district.junctions()
  here = junctions[game.junction]
  next = junctions.find(Spot { column: here.column + east, row: here.row + south }) else return
  game.select_junction(next)
  Window.focus("junction-{next}")
}
