import ../rules/helpers { Sample }

const label_width = 50.0
const label_height = 16.5

// The canvas on a small phone, on a common one, in a short window and in a large one.
const sizes: List<(F64, F64)> = [(272.0, 336.0), (342.0, 336.0), (310.0, 256.0), (760.0, 600.0)]

fn distance_to_label(point: Point, center: Point) -> F64 {
  across = max((point.x - center.x).abs() - label_width / 2.0, 0.0)
  across.hypot(max((point.y - center.y).abs() - label_height / 2.0, 0.0))
}

fn points_along(path: [Point]) -> List<Point> {
  var points = List<Point>()
  for at in 1..path.size {
    (from, to) = (path[at - 1], path[at])
    for step in 0..=20 {
      points.push(from.toward(to, from.distance_to(to) * F64(step) / 20.0))
    }
  }

  points
}

test "a wait's label is beside a line at its junction, clear of every line, and on the canvas" (
  sample: Sample,
) {
  (trip, options) = (sample.trip(), sample.options())
  band = progress.by_report(trip, options) else progress.by_signals(trip, options)
  (width, height) = each(sizes)
  chart = Chart(trip, width, height)
  edges = points_along(chart.path(band.earliest())) + points_along(chart.path(band.latest()))
  var lines = copy edges
  for index, times in band.times {
    for time in times {
      lines.extend(points_along([chart.at(time - 1, index), chart.at(time, index + 1)]))
    }
  }

  for index in 0..trip.stops.size {
    center = chart.beside_wait(band, index, label_width, label_height)
    on_strip = edges.filter(point => (point.y - chart.at(0, index + 1).y).abs() < 0.01)
    expect on_strip.any(point => distance_to_label(point, center) < 24.0)
    expect lines.all(point => distance_to_label(point, center) > 3.0)

    // The junctions' letters take up the first 28 pixels.
    expect center.x - label_width / 2.0 >= 28.0 and center.x + label_width / 2.0 <= width
  }
}
