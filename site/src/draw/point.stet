pub data Point { x: F64, y: F64 }

pub fn Point.new(x: F64, y: F64) -> Point { Point { x, y } }

pub fn Point.moved(self, right: F64, down: F64) -> Point { Point(@x + right, @y + down) }

pub fn Point.distance_to(self, other: Point) -> F64 { (other.x - @x).hypot(other.y - @y) }

// A heading is in radians, clockwise from east.
pub fn Point.heading_to(self, other: Point) -> F64 { (other.y - @y).atan2(other.x - @x) }

pub fn Point.ahead(self, heading: F64, distance: F64, right: F64 = 0.0) -> Point {
  (east, south) = (heading.cos(), heading.sin())
  @moved(distance * east - right * south, distance * south + right * east)
}

pub fn Point.toward(self, other: Point, distance: F64) -> Point {
  @ahead(@heading_to(other), distance)
}
