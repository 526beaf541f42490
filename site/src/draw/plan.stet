// Where things are on the map, which is a square.
import ../rules/town { District, Spot }
import ../rules/trip { Trip }
import ./point { Point }

pub const side = 600.0
pub const road_width = 40.0
pub const shop_radius = 19.0
const margin = 34.0

pub fn point_of(district: District, spot: Spot) -> Point {
  Point(along(spot.column, district.columns), along(spot.row, district.rows))
}

fn along(street: Int, street_count: Int) -> F64 {
  margin + (side - 2.0 * margin) * F64(street + 1) / F64(street_count + 1)
}

pub fn junction_points(district: District) -> List<Point> {
  district.junctions().map(spot => point_of(district, spot))
}

pub fn route_points(district: District, trip: Trip) -> List<Point> {
  district.route_of(trip).map(spot => point_of(district, spot))
}
