// The list of the couriers' reports, from which the player picks one to study.
import browser
import icons { Icon }
import ../draw/colors
import ../game
import ../names
import ../rules/trip { Trip }
import ../rules/verdict { Verdict }

pub view Reports() {
  live explained = game.verdicts.count(verdict => verdict == :explained)

  task follow_selection {
    restart on game.id, game.courier, game.aside

    await next_draw()
    scroll_to_report(game.courier)
  }

  <section class="panel reports" aria-label="Reports">
    <header>
      <h2>"Reports"</h2>
      <p class="dim" id="tally">"{@explained} of {game.verdicts.size} explained"</p>
    </header>
    <ul id="reports">
      for index, trip in game.puzzle.trips key index {
        <li><Report index={index} trip={trip} verdict={game.verdicts[index]}/></li>
      }
    </ul>
    <p class="sr-only" role="status">
      if game.is_trip_aside { "{names.courier(game.courier)}’s report is set aside." }
    </p>
  </section>
}

// A key or a hint may select a report that's out of sight, and bringing reports back may push it
// there. Only the list scrolls, and not the page.
fn scroll_to_report(index: Size) {
  list = document.element("ul#reports")
  report = document.get_element_by_id("report-{index}") else return
  (frame, box) = (list.get_bounding_client_rect(), report.get_bounding_client_rect())
  list.scroll_left += min(box.left - frame.left, 0.0) + max(box.right - frame.right, 0.0)
  list.scroll_top += min(box.top - frame.top, 0.0) + max(box.bottom - frame.bottom, 0.0)
}

view Report(index: Size, trip: Trip, verdict: Verdict) {
  live is_aside = game.aside.has(index)

  // Only these marks are shown by a report that's aside.
  live has_news = verdict is :telling | :clash(_)
  live news = if @has_news { ", {mark_label(verdict)}" } else { "" }

  <button
    class="plain report"
    class.aside={@is_aside}
    id="report-{index}"
    aria-label={if @is_aside { "{names.courier(index)}, set aside{@news}" } else { none }}
    aria-pressed={index == game.courier}
    style.--courier={colors.courier(index)}
    on.click={game.select_courier(index)}
  >
    <strong>{names.courier(index)}</strong>
    if not @is_aside { <Details trip={trip}/> }
    if @has_news or not @is_aside { <Mark verdict={verdict}/> }
  </button>
}

view Details(trip: Trip) {
  <span class="times">"{trip.departure} → {trip.arrival}"</span>
  <span class="route">
    <span>{names.shops[trip.origin].sign}</span>
    for stop in trip.stops key stop.junction {
      <span
        class="stop"
        class.here={stop.junction == game.junction}
        class.complaint={stop.complaint != :nothing}
      >
        {names.junction(stop.junction)}
      </span>
    }
    <span>{names.shops[trip.destination].sign}</span>
  </span>
}

view Mark(verdict: Verdict) {
  <span
    class="mark"
    class.open={verdict == :open}
    class.telling={verdict == :telling}
    class.explained={verdict == :explained}
    class.clash={verdict is :clash(_)}
    role="img"
    aria-label={mark_label(verdict)}
  >
    match verdict {
      :open => <Icon name={icons.circle_dashed}/>
      :telling => <Icon name={icons.message_square_more}/>
      :explained => <Icon name={icons.circle_check}/>
      :clash(_) => <Icon name={icons.octagon_x}/>
    }
  </span>
}

table mark_label(verdict: Verdict) -> Str {
  :open      => "Open"
  :telling   => "Has more to tell"
  :explained => "Explained"
  :clash(_)  => "Contradicted"
}
