// Where things are in the diagram, in pixels. Time runs to the right, and distance runs up.
import ../rules/progress { Progress }
import ../rules/signal { Beat, half_cycle }
import ../rules/trip { Trip }
import ./point { Point }

pub const left_margin = 56.0
const right_margin = 14.0
const top_margin = 30.0
const bottom_margin = 48.0
const strip_reach = 16.0

// A wait's label has its middle this far above the strip, and keeps this far from the lines.
const label_rise = 17.0
const label_gap = 5.0

// The junctions' letters reach this far across the left margin.
const letters_end = 28.0

pub data Chart { width: F64, height: F64, first_time: Int, last_time: Int, blocks: Int }

// There's room for the slowest ride that any timing gives, so the scale stays still during play.
pub fn Chart.new(trip: Trip, width: F64, height: F64) -> Chart {
  claim result.first_time == trip.departure
  claim every timing: List<Beat> {
    if trip.is_within(timing.size) { trip.time_at(trip.stops.size, timing) < result.last_time }
  }

  blocks = trip.stops.size + 1
  slowest = blocks + half_cycle * trip.stops.size
  Chart {
    width,
    height,
    first_time: trip.departure,
    last_time: trip.departure + slowest + 1,
    blocks,
  }
}

pub fn Chart.beat_width(self) -> F64 {
  (@width - left_margin - right_margin) / F64(@last_time - @first_time)
}

fn Chart.block_height(self) -> F64 { (@height - top_margin - bottom_margin) / F64(@blocks) }

pub fn Chart.between(self, time: F64, distance: F64) -> Point {
  Point(
    left_margin + (time - F64(@first_time)) * @beat_width(),
    @height - bottom_margin - distance * @block_height(),
  )
}

pub fn Chart.at(self, time: Int, distance: Int) -> Point { @between(F64(time), F64(distance)) }

pub fn Chart.time_at(self, x: F64) -> F64 { F64(@first_time) + (x - left_margin) / @beat_width() }

// The stop whose strip is within a finger's reach of `y`.
pub fn Chart.stop_at(self, y: F64) -> Size? {
  distance = ((@at(0, 0).y - y) / @block_height()).round().to_int_clamped(1, @blocks - 1)
  if (@at(0, distance).y - y).abs() <= strip_reach { distance - 1 } else { none }
}

// The line of a courier who gets to each stop as in `schedule`. It's level during a wait.
pub fn Chart.path(self, schedule: [Int]) -> List<Point> {
  var points = List<Point>()
  for index, reached in schedule {
    points.extend([@at(reached - 1, index), @at(reached, index + 1)])
  }

  points
}

// The middle of the label for a wait at stop number `index`. Just above a strip, every line lies
// between the earliest and the latest to leave it. So the label goes over the earliest's wait and
// short of its climb, or past the latest's climb if the letters leave no room for that.
pub fn Chart.beside_wait(self, band: Progress, index: Size, width: F64, height: F64) -> Point {
  (earliest, latest) = (band.earliest(), band.latest())
  (reached, left) = (@at(earliest[index], index + 1), @at(earliest[index + 1] - 1, index + 1))
  before = min((reached.x + left.x) / 2.0, left.x - label_gap - width / 2.0)
  if before - width / 2.0 >= letters_end { return Point(before, left.y - label_rise) }

  lean = @beat_width() * (label_rise + height / 2.0) / @block_height()
  @at(latest[index + 1] - 1, index + 1).moved(lean + label_gap + width / 2.0, -label_rise)
}
