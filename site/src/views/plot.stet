// The canvas that has the diagram.
import browser
import ../draw/chart { Chart }
import ../draw/colors
import ../draw/diagram { Subject }
import ../game
import ../words
import ./surface { surface }

pub view Plot() {
  live sheet = surface()
  live chart = Chart(game.trip, @sheet.width, @sheet.height)
  live subject = Subject {
    trip: game.trip,
    options: game.options,
    color: colors.courier(game.courier),
    selected_junction: game.junction,
  }

  task paint {
    restart on @sheet.size, @subject

    pen = @sheet.fresh_pen(@sheet.width) else return
    diagram.draw(pen, @chart, @subject)
  }

  <div class="plot">
    <canvas
      id="diagram"
      role="img"
      aria-label="Distance against time"
      aria-description={words.windows(game.trip, game.options)}
      on.mount={@sheet.attach(element)}
    ></canvas>
  </div>
  <p class="legend" style.--courier={colors.courier(game.courier)}>
    <span class="earliest">"earliest"</span>
    <span class="latest">"latest"</span>
    <span class="allowed">"ignoring the report"</span>
  </p>
}
