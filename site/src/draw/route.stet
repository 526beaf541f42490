// The selected courier's route, on the map.
import ../rules/town { District }
import ../rules/trip { Complaint, Trip }
import ./colors
import ./dial
import ./pen { Pen }
import ./plan
import ./point { Point }

pub fn draw(pen: Pen, district: District, trip: Trip, color: Str) {
  draw_faintly(pen, district, trip, color)
  points = plan.route_points(district, trip)
  pen.line(door_to_door(points), color, width: 5.0)
  for at in 1..points.size { draw_arrow(pen, points[at - 1], points[at], color) }
}

pub fn draw_faintly(pen: Pen, district: District, trip: Trip, color: Str) {
  points = plan.route_points(district, trip)
  pen.line(door_to_door(points), colors.faded(color, 0.16), width: 14.0)
  for end in [0, points.size - 1] { pen.ring(points[end], plan.shop_radius + 1.0, color, 3.0) }
}

// Stops short of the shops, so as not to cover their signs.
fn door_to_door(take points: List<Point>) -> List<Point> {
  last = points.size - 1
  for (end, neighbor) in [(0, 1), (last, last - 1)] {
    points[end] = points[end].toward(points[neighbor], plan.shop_radius + 4.0)
  }

  points
}

fn draw_arrow(pen: Pen, from: Point, to: Point, color: Str) {
  base = from.toward(to, from.distance_to(to) / 2.0 - 6.0)
  heading = from.heading_to(to)
  pen.polygon(
    [
      base.ahead(heading, 14.0),
      base.ahead(heading, 0.0, right: 9.0),
      base.ahead(heading, 0.0, right: -9.0),
    ],
    color,
  )
}

// These go over the dials.
pub fn draw_labels(pen: Pen, district: District, trip: Trip, color: Str) {
  points = plan.route_points(district, trip)
  pen.tag("dep. {trip.departure}", beside_shop(points[0]), 13.0, color)
  pen.tag("arr. {trip.arrival}", beside_shop(points[points.size - 1]), 13.0, color)
  for at, stop in trip.stops {
    label = complaint_label(stop.complaint) else continue
    pen.tag(
      label,
      points[at + 1].moved(dial.radius + 14.0, dial.radius + 4.0),
      13.0,
      colors.complaint,
    )
  }
}

fn beside_shop(shop: Point) -> Point {
  outward = if shop.y < plan.side / 2.0 { -23.0 } else { 23.0 }
  Point(shop.x.clamp(38.0, plan.side - 38.0), shop.y + outward)
}

pub fn complaint_label(complaint: Complaint) -> Text? {
  match complaint {
    :nothing => none
    :stopped => "wait ?"
    :waited(beats) => "wait {beats}"
  }
}
