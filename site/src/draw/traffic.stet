// The solved town at one moment: its signals, and every courier who's out.
import math { tau }
import ../names
import ../rules/progress { distance_at }
import ../rules/puzzle { Puzzle }
import ../rules/signal { Beat, Street, beat_at, is_green }
import ./colors
import ./dial
import ./pen { Pen }
import ./plan
import ./point { Point }

const stop_line = 22.0
const turn_radius = 13.0

pub fn draw(pen: Pen, puzzle: Puzzle, time: F64, selected_courier: Size) {
  now = beat_at(time.floor().to_int() else panic("the clock isn't a number"))
  for at, center in plan.junction_points(puzzle.district) {
    draw_signal(pen, center, names.junction(at), puzzle.solution[at], now)
  }

  for courier, trip in puzzle.trips {
    points = plan.route_points(puzzle.district, trip)
    since_arrival = time - F64(trip.arrival)
    if 0.0 <= since_arrival < 1.0 {
      draw_delivery(pen, points[points.size - 1], since_arrival, colors.courier(courier))
    }

    if time < F64(trip.departure) or since_arrival >= 0.0 { continue }

    pose = pose_on(points, distance_at(trip.schedule(puzzle.solution), time), courier)
    draw_scooter(pen, pose, colors.courier(courier))
    if courier == selected_courier {
      pen.tag(names.courier(courier), pose.center.moved(0.0, -26.0), 13.0, colors.courier(courier))
    }
  }
}

fn draw_signal(pen: Pen, center: Point, name: Str, start: Beat, now: Beat) {
  lamps = [0, 1, 2, 3].map(quarter => {
    street: Street = if quarter % 2 == 0 { :east_west } else { :north_south }
    heading = F64(quarter) * tau / 4.0
    (Pose { center: center.ahead(heading, stop_line), heading }, is_green(start, street, now))
  })

  for (lamp, is_open) in lamps {
    pen.glow(lamp.center, 34.0, if is_open { colors.green } else { colors.red }, 0.42)
  }

  for (lamp, is_open) in lamps {
    if is_open {
      pen.disc(lamp.center, 5.0, colors.green)
    } else {
      pen.line([lamp.at(0.0, -14.0), lamp.at(0.0, 14.0)], colors.red, width: 6.0)
    }
  }

  pen.text("{start}", center, 21.0, colors.amber)
  dial.draw_name(pen, center, name, false)
}

data Pose { center: Point, heading: F64 }

// Couriers don't hold one another up, so each has a lane and a place to wait that few others share.
fn pose_on(points: [Point], blocks: F64, courier: Size) -> Pose {
  setback = stop_line + 17.0 + 9.0 * F64(courier % 3)
  lane = 2.0 + 11.0 * F64(courier % 2)
  block = blocks.floor().to_int_clamped(0, points.size - 2)
  from = if block == 0 { 0.0 } else { length(points[..block + 1]) - setback }
  to = length(points[..block + 2]) - (if block + 2 == points.size { 0.0 } else { setback })
  traveled = from + (to - from) * (blocks - F64(block))

  // The front and back wheels follow the street, which rounds off the corners.
  (back, front) = (walk(points, traveled - turn_radius), walk(points, traveled + turn_radius))
  heading = back.heading_to(front)
  Pose { center: back.ahead(heading, back.distance_to(front) / 2.0, right: lane), heading }
}

fn length(points: [Point]) -> F64 {
  var total = 0.0
  for at in 1..points.size { total += points[at - 1].distance_to(points[at]) }
  total
}

fn walk(points: [Point], distance: F64) -> Point {
  first_leg = points[0].distance_to(points[1])
  if distance <= first_leg or points.size == 2 { return points[0].toward(points[1], distance) }
  walk(points[1..], distance - first_leg)
}

fn Pose.at(self, forward: F64, right: F64) -> Point {
  @center.ahead(@heading, forward, right: right)
}

fn draw_scooter(pen: Pen, pose: Pose, color: Str) {
  pen.glow(pose.center, 30.0, color, 0.35)
  for reach in [28.0, 36.0, 44.0] {
    spread = reach / 3.5
    pen.polygon([pose.at(10.0, 0.0), pose.at(reach, -spread), pose.at(reach, spread)], "#fff3c418")
  }

  pen.line([pose.at(-11.0, 0.0), pose.at(10.0, 0.0)], colors.night, width: 13.0)
  pen.line([pose.at(-11.0, 0.0), pose.at(10.0, 0.0)], color, width: 8.0)
  pen.line([pose.at(7.0, -7.0), pose.at(7.0, 7.0)], colors.ink, width: 2.5)
  pen.polygon(
    [pose.at(-17.0, -7.0), pose.at(-6.0, -7.0), pose.at(-6.0, 7.0), pose.at(-17.0, 7.0)],
    color,
  )
  pen.disc(pose.center, 6.5, colors.night)
  pen.disc(pose.center, 5.0, color)
}

// A ripple round the shop, where `age` runs from 0 to 1.
fn draw_delivery(pen: Pen, shop: Point, age: F64, color: Str) {
  pen.glow(shop, 50.0, color, 0.6 * (1.0 - age))
  pen.ring(shop, plan.shop_radius + 26.0 * age, colors.faded(color, 1.0 - age), 4.0)
}
