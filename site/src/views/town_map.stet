// The map. The scenery has a canvas of its own, under the one that changes, and each junction has
// an unseen button on top. Only the selected one is a stop for Tab.
import browser
import ../draw/city
import ../draw/colors
import ../draw/dial
import ../draw/pen { Pen }
import ../draw/plan
import ../draw/route
import ../draw/traffic
import ../game
import ../names
import ../replay
import ../rules/signal { Beat, cycle }
import ./surface { surface }

pub view TownMap() {
  live scenery = surface()
  live streets = surface()

  task paint_scenery {
    restart on @scenery.version, game.id

    pen = @scenery.fresh_pen(plan.side) else return
    city.draw(pen, game.id.district, game.id.number)
  }

  task paint_streets {
    restart on @streets.version,
      game.puzzle,
      game.options,
      game.junction,
      game.courier,
      replay.shown_time

    draw_streets(@streets.fresh_pen(plan.side) else return)
  }

  // On a phone, the last move is made well below the map.
  task bring_traffic_into_view {
    run while replay.is_playing

    Window.scroll_into_view("streets")
  }

  task keep_focus_on_selection {
    restart on game.id, game.junction

    if document.query_selector(".map :focus") is none { return }
    await next_draw()

    // On a phone the player may have scrolled on to the diagram, which mustn't jump away.
    document.get_element_by_id("junction-{game.junction}")?.focus(prevent_scroll: true)
  }

  <div class="map" role="group" aria-label="Map">
    <canvas aria-hidden="true" on.mount={@scenery.attach(element)}></canvas>
    <canvas id="streets" aria-hidden="true" on.mount={@streets.attach(element)}></canvas>
    for at, center in plan.junction_points(game.puzzle.district) key at {
      <button
        class="plain"
        id="junction-{at}"
        aria-label="Junction {names.junction(at)}"
        aria-description={describe(game.options[at])}
        aria-pressed={at == game.junction}
        tabindex={if at == game.junction { 0 } else { -1 }}
        style.left="{100.0 * center.x / plan.side}%"
        style.top="{100.0 * center.y / plan.side}%"
        on.focus={if at != game.junction { game.select_junction(at) }}
        on.click={game.select_junction(at)}
      ></button>
    }
  </div>
}

fn draw_streets(pen: Pen) {
  (district, color) = (game.puzzle.district, colors.courier(game.courier))
  if replay.shown_time is some(time) {
    route.draw_faintly(pen, district, game.trip, color)
    return traffic.draw(pen, game.puzzle, time, game.courier)
  }

  route.draw(pen, district, game.trip, color)
  for at, center in plan.junction_points(district) {
    dial.draw(pen, center, names.junction(at), game.options[at], at == game.junction)
  }

  route.draw_labels(pen, district, game.trip, color)
}

fn describe(starts: [Beat]) -> Text {
  if starts.size == cycle { "Unknown" } else { "Starts on {names.series(starts, "or")}" }
}
