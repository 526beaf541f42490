pub data Point { x: F64, y: F64 }

pub fn Point.new(x: F64, y: F64) -> Point { Point { x, y } }

pub fn Point.moved(self, right: F64, down: F64) -> Point { Point(@x + right, @y + down) }
