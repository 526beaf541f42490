// The canvas that has the diagram, where the player can slide a signal's strip through time.
import browser
import ../draw/chart { Chart }
import ../draw/colors
import ../draw/diagram { Subject }
import ../game
import ../replay
import ../words
import ./strip_drag { strip_drag }
import ./surface { surface }

pub view Plot() {
  live sheet = surface()
  live chart = Chart(game.trip, @sheet.width, @sheet.height)
  live drag = strip_drag(@chart)
  live subject = Subject {
    trip: game.trip,
    options: game.tried_options,
    color: colors.courier(game.courier),
    selected_junction: game.trial?.junction else game.junction,
  }

  task paint {
    restart on @sheet.version, @subject, replay.shown_time

    pen = @sheet.fresh_pen(@sheet.width) else return
    diagram.draw(pen, @chart, @subject)
    if replay.shown_time is some(time) and game.tried_options == game.options {
      diagram.draw_playhead(
        pen,
        @chart,
        game.trip.schedule(game.puzzle.solution),
        time,
        @subject.color,
      )
    }
  }

  <div class="plot">
    <canvas
      id="diagram"
      role="img"
      aria-label="Distance against time"
      aria-description={words.windows(game.trip, game.tried_options)}
      class.grabbable={@drag.is_over_strip}
      on.pointerdown={@drag.press(event)}
      on.pointermove={@drag.move(event)}
      on.pointerup={@drag.release(event)}
      on.pointercancel={@drag.cancel()}
      on.mount={@sheet.attach(element)}
    ></canvas>
  </div>
  <p class="legend" style.--courier={colors.courier(game.courier)}>
    <span class="earliest">"earliest"</span>
    <span class="latest">"latest"</span>
    <span class="allowed">"ignoring the report"</span>
    <span class="start">"start"</span>
  </p>
}
