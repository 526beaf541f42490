// The diagram of distance against time. Each junction is a strip of its signal's colors, and the
// courier's possible progress climbs through the strips where they're green.
import ../names
import ../rules/progress { Progress }
import ../rules/signal { Beat, beat_at, light_at }
import ../rules/trip { Stop, Trip }
import ./chart { Chart }
import ./colors
import ./pen { Pen }
import ./point { Point }
import ./route

const label_x = 15.0
const complaint_size = 11.0

// With fewer pixels to a beat than this, a row of numbers would run together, so it skips odd
// times.
const room_for_time = 19.0
const room_for_beat = 16.0

pub data Subject { trip: Trip, options: List<List<Beat>>, color: Text, selected_junction: Size }

pub fn draw(pen: Pen, chart: Chart, subject: Subject) {
  Subject { trip, options, color, selected_junction } = subject
  allowed = progress.by_signals(trip, options)
  reported = progress.by_report(trip, options)

  draw_grid(pen, chart)
  pen.polygon(outline(chart, allowed), colors.faded(colors.dim, 0.12))
  if reported is some(band) { pen.polygon(outline(chart, band), colors.faded(color, 0.22)) }
  for index, stop in trip.stops {
    draw_strip(pen, chart, index + 1, stop, options[stop.junction])
    draw_stop_label(pen, chart, index + 1, stop, stop.junction == selected_junction)
  }

  drawn = reported else allowed
  for index, stop in trip.stops { draw_complaint(pen, chart, drawn, index, stop) }
  draw_rides(pen, chart, drawn, if reported is none { colors.dim } else { color })
  draw_ends(pen, chart, trip, color, reported is not none)
}

fn draw_grid(pen: Pen, chart: Chart) {
  foot = chart.at(chart.first_time, 0).y
  pen.text("time", Point(label_x + 4.0, foot + 20.0), 11.0, colors.ink, weight: 400)
  pen.text("beat", Point(label_x + 4.0, foot + 38.0), 11.0, colors.amber, weight: 400)
  for time in chart.first_time..=chart.last_time {
    (bottom, top) = (chart.at(time, 0), chart.at(time, chart.blocks))
    pen.line([bottom, top], if beat_at(time) == 0 { "#46527a" } else { colors.raised })
    if time % 2 == 0 or chart.beat_width() >= room_for_beat {
      pen.text("{beat_at(time)}", bottom.moved(0.0, 38.0), 12.0, colors.amber)
    }

    if time % 2 == 0 or chart.beat_width() >= room_for_time {
      pen.text("{time}", bottom.moved(0.0, 20.0), 12.0, colors.ink, weight: 400)
    }
  }
}

fn outline(chart: Chart, band: Progress) -> List<Point> {
  chart.path(band.earliest()) + chart.path(band.latest()).reversed()
}

// Red is a thick wall and green a thin line, so that they differ by more than color.
fn draw_strip(pen: Pen, chart: Chart, distance: Int, stop: Stop, starts: [Beat]) {
  for time in chart.first_time..chart.last_time {
    (color, thickness) = match light_at(starts, stop.street, beat_at(time)) {
      :green => (colors.green, 5.0)
      :red => (colors.red, 14.0)
      :unknown => (colors.line, 9.0)
    }

    corner = chart.at(time, distance).moved(1.0, -thickness / 2.0)
    pen.box(corner, chart.beat_width() - 2.0, thickness, color, radius: 2.0)
    if starts == [beat_at(time)] {
      tip = chart.at(time, distance).moved(0.0, 9.0)
      pen.polygon([tip, tip.moved(4.5, 7.0), tip.moved(-4.5, 7.0)], colors.amber)
    }
  }
}

fn draw_stop_label(pen: Pen, chart: Chart, distance: Int, stop: Stop, is_selected: Bool) {
  center = Point(label_x, chart.at(chart.first_time, distance).y)
  pen.badge(names.junction(stop.junction), center, 13.0, is_selected)
  street = if stop.street == :east_west { "EW" } else { "NS" }
  pen.text(street, center.moved(26.0, 0.0), 10.0, colors.dim)
}

fn draw_complaint(pen: Pen, chart: Chart, band: Progress, index: Size, stop: Stop) {
  label = route.complaint_label(stop.complaint) else return
  (width, height) = pen.measure_tag(label, complaint_size)
  pen.tag(label, chart.beside_wait(band, index, width, height), complaint_size, colors.complaint)
}

fn draw_rides(pen: Pen, chart: Chart, band: Progress, color: Str) {
  for index, times in band.times {
    for time in times {
      pen.line([chart.at(time - 1, index), chart.at(time, index + 1)], colors.faded(color, 0.55))
    }
  }

  (earliest, latest) = (chart.path(band.earliest()), chart.path(band.latest()))
  pen.line(latest, colors.panel, width: 5.0)
  pen.line(latest, color, width: 3.0, dashes: [4.0, 7.0])
  pen.line(earliest, colors.panel, width: 5.0)
  pen.line(earliest, color, width: 3.0)
}

fn draw_ends(pen: Pen, chart: Chart, trip: Trip, color: Str, is_met: Bool) {
  (start, finish) = (chart.at(trip.departure, 0), chart.at(trip.arrival, chart.blocks))
  pen.text(names.shops[trip.origin].sign, Point(label_x, start.y), 18.0, colors.ink, weight: 400)
  pen.text(
    names.shops[trip.destination].sign,
    Point(label_x, finish.y),
    18.0,
    colors.ink,
    weight: 400,
  )
  pen.disc(start, 5.0, color)

  flag = if is_met { color } else { colors.red }
  pen.disc(finish, 6.0, flag)
  pen.tag("arr. {trip.arrival}", finish.moved(0.0, -19.0), 12.0, flag)
}

// Marks the present moment of the run, and where the courier has got to.
pub fn draw_playhead(pen: Pen, chart: Chart, schedule: [Int], time: F64, color: Str) {
  if not (F64(chart.first_time) <= time <= F64(chart.last_time)) { return }
  pen.line(
    [chart.between(time, 0.0), chart.between(time, F64(chart.blocks))],
    colors.faded(colors.ink, 0.6),
  )
  courier = chart.between(time, progress.distance_at(schedule, time))
  pen.glow(courier, 24.0, color, 0.7)
  pen.disc(courier, 6.0, colors.ink)
}
